import random
import ./draws { Auction }
import ./orders { Order }
import ./samples { buy, sell }

fn statement(orders: [Order], member: Str) -> Statement {
  Statement.of(Settlement.of(orders, 5), member) else panic("the member has an order")
}

test "only a member with an order has a statement" {
  settled = Settlement.of([buy("a", 1, 1).for_member("Ann")], none)
  expect Statement.of(settled, "Ann") is not none
  expect Statement.of(settled, each("a", "ann", "Ann ", "")) is none
}

test "a statement tells an order that was removed from one that got nothing" {
  orders = [buy("a", 9, 5, minimum: 9), buy("b", 1, 1), buy("c", 2, 5)]
  own = statement(orders.map(order => order.for_member("Ann")) + [sell("s", 5, 5)], "Ann")
  expect own.lines.map(line => line.filled) == [none, 0, 2]
  expect own.balance == :pays(Amount { cents: 1000 })
}

test "a member that trades at a price of 0 still has a balance" {
  settled = Settlement.of([buy("a", 1, 0), sell("s", 1, 0)], none)
  expect Statement.of(settled, "a")?.balance == :pays(Amount { cents: 0 })
  expect Statement.of(settled, "s")?.balance == :receives(Amount { cents: 0 })
}

test "other members' limits, quantities, ids, removals and deliveries don't show" {
  own = buy("Ann", 10, 6)
  quiet = [own, sell("Mill", 10, 4), buy("Bob", 3, 7), sell("Yard", 3, 5)]
  busy = [
    buy("Big", 900, 9, minimum: 900),
    sell("m", 4, 1).for_member("Mill"),
    buy("Cy", 1, 8),
    own,
    sell("n", 6, 2).for_member("Mill"),
    buy("Dee", 2, 8),
    sell("Pit", 3, 3),
    sell("High", 7, 99),
  ]
  expect statement(quiet, "Ann") == statement(busy, "Ann")
}

test "each member settles just what its orders traded, and the money adds up" (seed: Int) {
  var rng = random.new(seed), paid: i128 = 0, received: i128 = 0
  Auction { orders, last_price } = draws.week(edit rng, most_orders: 60)
  settled = Settlement.of(orders, last_price)
  for member in Set.of(orders.map(order => order.member?.value else order.id)) {
    own = Statement.of(settled, member) else panic("the member has an order")
    fills = settled.outcome.buys + settled.outcome.sells
    lots = fills.filter(fill => fill.order.owner() == member).sum(fill => fill.lots)
    cents = i128(lots) * (own.trade?.price.units else 0)
    expect own.deliveries.sum(each => each.lots) == lots
    expect own.deliveries.sum(each => each.amount().cents) == cents
    match own.balance {
      :pays(amount) => {
        expect amount.cents == cents and own.deliveries.all(each => each.seller != member)
        paid += cents
      }
      :receives(amount) => {
        expect amount.cents == cents and own.deliveries.all(each => each.buyer != member)
        received += cents
      }
      :nothing_to_settle => expect lots == 0
    }
  }

  expect paid == received
}
