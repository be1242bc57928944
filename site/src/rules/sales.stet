// What the stores tell the pipeline. Every time is in seconds since the stores opened, and minutes
// are numbered from 0 in the same way.

pub type Seconds = Int where it >= 0
pub type Price = Int where it > 0

pub table Store | label: Str {
  airport       | "Airport"
  downtown      | "Downtown"
  harbor        | "Harbor"
  mall          | "Mall"
  summit        | "Summit"
}

// Every copy of a sale has the same id. `at` is when it happened, whenever it may arrive.
pub data Sale { key id: Int, store: Store, at: Seconds, cents: Price }

pub fn Sale.minute(self) -> Int {
  claim 60 * result <= @at < 60 * result + 60

  @at / 60
}

// A heartbeat gives a store's time, so that a store with no customers isn't taken to be silent.
pub type Message = sale(Sale) | heartbeat(store: Store, at: Seconds)

// The pipeline's code and its claims both call these two, so a slip here would be in both.
pub fn Message.sender(self) -> Store {
  claim if self is :sale(sale) { result == sale.store }
  claim if self is :heartbeat(store, _) { result == store }

  match self {
    :sale(sale) => sale.store
    :heartbeat(store, _) => store
  }
}

pub fn Message.stamp(self) -> Seconds {
  claim if self is :sale(sale) { result == sale.at }
  claim if self is :heartbeat(_, at) { result == at }

  match self {
    :sale(sale) => sale.at
    :heartbeat(_, at) => at
  }
}
