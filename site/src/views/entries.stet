// A list of amounts that lead to a total.

pub view Entries(children: view()) {
  <ol>children()</ol>
}

pub view Entry(amount: Str, children: view(), ...li) {
  <li ...><span>children()</span>" "<b>{amount}</b></li>
}
