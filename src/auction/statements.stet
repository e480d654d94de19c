// What one member may be told about the week.
pub module

import ./amounts { Amount }
import ./auction { Trade }
import ./orders { Id }
import ./settlement { Delivery, Line, Settlement, traded_by }

// `lines` has the member's own orders, earliest first, and `deliveries` has those that it makes or
// takes, in the order that they were paired.
pub data Statement {
  member: Id,
  trade: Trade?,
  lines: List<Line>,
  deliveries: List<Delivery>,
  balance: Balance,
}

pub type Balance = pays(Amount) | receives(Amount) | nothing_to_settle

// Returns none if the member has no order.
pub fn Statement.of(settled: Settlement, member: Str) -> Statement? {
  claim never panics
  claim (result is none) == (lines_of(member, settled).size == 0)
  claim if result is some(own) {
    own.member == member
      and own.trade == settled.outcome.trade
      and own.lines == lines_of(member, settled)
      and own.deliveries == deliveries_of(member, settled)
  }

  // The member pays for just the lots that its orders bought, or is paid for just those they sold.
  claim if result is some(own) {
    own.balance.paid() == cents_for(traded_by(member, settled.outcome.buys), settled)
      and own.balance.received() == cents_for(traded_by(member, settled.outcome.sells), settled)
  }

  claim if result is some(own) {
    (own.balance is :nothing_to_settle) == own.deliveries.is_empty()
  }

  lines = settled.lines.filter(line => line.order.owner() == member)
  first = try lines.first()
  deliveries = settled.deliveries.filter(each => each.seller == member or each.buyer == member)
  proof own_deliveries_add_up(first.order.owner(), settled)
  Statement {
    member: first.order.owner(),
    trade: settled.outcome.trade,
    lines,
    deliveries,
    balance: balance_of(member, deliveries),
  }
}

// A member's deliveries all go one way, at one price.
fn balance_of(member: Str, deliveries: [Delivery]) -> Balance {
  first = deliveries.first() else return :nothing_to_settle
  amount = Amount.of(deliveries.sum(each => each.lots), first.price)
  if first.buyer == member { :pays(amount) } else { :receives(amount) }
}

// The rest are terms for claims, and the rules that compare statements.

pub spec fn lines_of(member: Str, settled: Settlement) -> [Line] {
  settled.lines.filter(line => line.order.owner() == member)
}

pub spec fn deliveries_of(member: Str, settled: Settlement) -> [Delivery] {
  settled.deliveries.filter(each => each.seller == member or each.buyer == member)
}

pub spec fn cents_for(lots: Int, settled: Settlement) -> Int {
  lots * (settled.outcome.trade?.price.units else 0)
}

pub spec fn Balance.paid(self) -> Int {
  if self is :pays(amount) { amount.cents } else { 0 }
}

pub spec fn Balance.received(self) -> Int {
  if self is :receives(amount) { amount.cents } else { 0 }
}

// Two weeks that agree on the price, the total traded, and a member's own orders, fills, removals
// and deliveries give it the same statement.
pub proof fn statement_hides_the_rest(a: Settlement, b: Settlement, member: Str) {
  require a.outcome.trade == b.outcome.trade
  require lines_of(member, a) == lines_of(member, b)
  require deliveries_of(member, a) == deliveries_of(member, b)
  claim Statement.of(a, member) == Statement.of(b, member)
}

// Over any list that has each member once, what's paid is what's received.
pub proof fn buyers_pay_what_sellers_receive(settled: Settlement, members: [Id]) {
  require every each in settled.deliveries {
    members.count(member => member == each.seller) == 1
      and members.count(member => member == each.buyer) == 1
  }

  claim members.sum(member => cents_for(traded_by(member, settled.outcome.buys), settled))
    == members.sum(member => cents_for(traded_by(member, settled.outcome.sells), settled))

  members_have_all_lots(
    members,
    settled.deliveries,
    each => each.buyer,
    member => traded_by(member, settled.outcome.buys),
  )
  members_have_all_lots(
    members,
    settled.deliveries,
    each => each.seller,
    member => traded_by(member, settled.outcome.sells),
  )
  cents_add_up(members, settled, member => traded_by(member, settled.outcome.buys))
  cents_add_up(members, settled, member => traded_by(member, settled.outcome.sells))
}

proof fn members_have_all_lots(
  members: [Id],
  deliveries: [Delivery],
  party: fn(Delivery) -> Id,
  lots_of: fn(Id) -> Int,
) {
  require every each in deliveries { members.count(member => member == party(each)) == 1 }
  require every member in members {
    lots_of(member) == deliveries.sum(each => if party(each) == member { each.lots } else { 0 })
  }

  claim members.sum(lots_of) == deliveries.sum(each => each.lots)

  sum_by_rows_or_columns(
    members,
    deliveries,
    (member, each) => if party(each) == member { each.lots } else { 0 },
    lots_of,
    each => each.lots,
  )
}

proof fn cents_add_up(members: [Id], settled: Settlement, lots_of: fn(Id) -> Int) {
  claim members.sum(member => cents_for(lots_of(member), settled))
    == cents_for(members.sum(lots_of), settled)

  sum_scaled(
    members,
    settled.outcome.trade?.price.units else 0,
    lots_of,
    member => cents_for(lots_of(member), settled),
  )
}

proof fn own_deliveries_add_up(member: Id, settled: Settlement) {
  spec own = deliveries_of(member, settled)
  spec lots = own.sum(each => each.lots)
  spec bought = traded_by(member, settled.outcome.buys)
  spec sold = traded_by(member, settled.outcome.sells)
  claim 0 <= lots <= Int.max_value()
  claim if own.size > 0 and own[0].buyer == member {
    bought == lots and sold == 0
  } else {
    sold == lots and bought == 0
  }

  // The first delivery shows which way they all go.
  if own.size > 0 and own[0].buyer == member {
    prove every each in settled.deliveries { each.seller != member }
  } else {
    prove every each in settled.deliveries { each.buyer != member }
  }
}
