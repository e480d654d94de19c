// Short ways to write orders in tests.
import ./orders { Id, Order, Price, Quantity, Side }
import ./queues { Queue }

pub fn buy(id: Id, quantity: Quantity, limit: Price, minimum: Quantity = 1) -> Order {
  Order { id, side: :buy, quantity, limit, minimum }
}

pub fn sell(id: Id, quantity: Quantity, limit: Price, minimum: Quantity = 1) -> Order {
  Order { id, side: :sell, quantity, limit, minimum }
}

pub fn queue(side: Side, orders: [Order]) -> Queue {
  Queue.of(side, orders) else panic("a sample's lots fit in an Int")
}
