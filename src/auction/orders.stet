// What buyers and sellers submit.
pub module

pub type Money = Decimal(2)
pub type Price = Money where it >= 0, "can't be negative"
pub type Step = Money where it >= 0.01, "must be at least 0.01"
pub type Lots = Int where it >= 0
pub type Quantity = Int where it >= 1, "must be at least 1"
pub type Id = Text where not it.is_blank(), "can't be blank"
pub type Side = buy | sell

// Every price is a multiple of a cent, so this step rounds nothing.
pub const no_step: Step = 0.01

// A sealed order. Its limit is the most that a buyer will pay for one lot, or the least that a
// seller will take. Its minimum is the smallest fill that it accepts, apart from none at all.
pub data Order {
  id: Id,
  side: Side,
  quantity: Quantity,
  limit: Price,
  minimum: Quantity = 1,
  member: Box<Id>? = none,  // It's boxed because each try reads every order, so their size counts.
} where minimum <= quantity, "the minimum is above the quantity"

// The member whose order this is. If it names none, that's its id.
pub fn Order.owner(self) -> read Id {
  if @member is some(name) { name.value } else { @id }
}

pub fn Order.for_member(take self, take member: Id) -> Order {
  Order { ..self, member: Box.of(member) }
}

// Orders on one side are served from the lowest rank up: the highest bid or the lowest ask first.
internal fn Order.rank(self) -> Int {
  match @side {
    :buy => -@limit.units
    :sell => @limit.units
  }
}

// Whether two orders could trade with each other: one is a bid that's at least the other's ask.
internal fn Order.crosses(self, other: Order) -> Bool {
  @side != other.side and @rank() <= -other.rank()
}

// The rest are terms for claims.

pub spec fn Order.accepts(self, price: Price) -> Bool {
  match @side {
    :buy => price <= @limit
    :sell => price >= @limit
  }
}

pub spec fn Order.beats(self, other: Order) -> Bool {
  match @side {
    :buy => @limit > other.limit
    :sell => @limit < other.limit
  }
}

pub spec fn on_side(orders: [Order], side: Side) -> [Order] {
  orders.filter(order => order.side == side)
}

pub spec fn at_limit(orders: [Order], limit: Price) -> [Order] {
  orders.filter(order => order.limit == limit)
}

pub spec fn are_distinct(orders: [Order]) -> Bool {
  every j in 0..orders.size {
    every i in 0..j { orders[i] != orders[j] }
  }
}

pub spec fn total_lots(orders: [Order]) -> Int { orders.sum(order => order.quantity) }

// The demand at a price, given the buys, or the supply, given the sells.
pub spec fn willing_lots(orders: [Order], price: Price) -> Int {
  orders.sum(order => if order.accepts(price) { order.quantity } else { 0 })
}
