// Marks a total that has been called final without a store.
import icons { Icon }

pub view Warning(children: view()) {
  <p class="lacking"><Icon name={icons.triangle_alert}/><span>children()</span></p>
}
