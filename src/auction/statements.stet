// What one member may be told about the week.
pub module

import ./amounts { Amount }
import ./auction { Trade }
import ./orders { Id }
import ./settlement { Delivery, Line, Settlement }

// `lines` has the member's own orders, earliest first, and `deliveries` has those that it makes or
// takes, in the order that they were paired.
pub data Statement {
  member: Id,
  trade: Trade?,
  lines: List<Line>,
  deliveries: List<Delivery>,
  balance: Balance,
}

pub type Balance = pays(Amount) | receives(Amount) | nothing_to_settle

// Returns none if the member has no order.
pub fn Statement.of(settled: Settlement, member: Str) -> Statement? {
  lines = settled.lines.filter(line => line.order.owner() == member)
  first = try lines.first()
  deliveries = settled.deliveries.filter(each => each.seller == member or each.buyer == member)
  Statement {
    member: first.order.owner(),
    trade: settled.outcome.trade,
    lines,
    deliveries,
    balance: balance_of(member, deliveries),
  }
}

// A member's deliveries all go one way, at one price.
fn balance_of(member: Str, deliveries: [Delivery]) -> Balance {
  first = deliveries.first() else return :nothing_to_settle
  amount = Amount.of(deliveries.sum(each => each.lots), first.price)
  if first.buyer == member { :pays(amount) } else { :receives(amount) }
}
