// What the stores tell the pipeline. Every time is in seconds since the stores opened, and minutes
// are numbered from 0 in the same way.

pub type Seconds = Int where it >= 0
pub type Price = Int where it > 0

pub table Store | label: Str {
  airport       | "Airport"
  downtown      | "Downtown"
  harbor        | "Harbor"
  mall          | "Mall"
  summit        | "Summit"
}

// Every copy of a sale has the same id. `at` is when it happened, whenever it may arrive.
pub data Sale { key id: Int, store: Store, at: Seconds, cents: Price }

pub fn Sale.minute(self) -> Int {
  claim 60 * result <= @at < 60 * result + 60

  @at / 60
}

// A heartbeat gives a store's time, so that a store with no customers isn't taken to be silent.
pub type Message = sale(Sale) | heartbeat(store: Store, at: Seconds)

pub fn Message.sender(self) -> Store {
  match self {
    :sale(sale) => sale.store
    :heartbeat(store, _) => store
  }
}

pub fn Message.stamp(self) -> Seconds {
  match self {
    :sale(sale) => sale.at
    :heartbeat(_, at) => at
  }
}
