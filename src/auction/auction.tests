import random
import ./draws { Auction }
import ./samples { buy, sell }

// Sums up an outcome as in "5 at 4.00: a 5, b 0, s 5; removed c 2".
fn summary(orders: [Order], last_price: Price? = none) -> Text {
  outcome = clear(orders, last_price)
  headline = if outcome.trade is some(trade) { "{trade.volume} at {trade.price}" } else { "none" }
  fills = (outcome.buys + outcome.sells).map(fill => "{fill.order.id} {fill.lots}")
  removals = outcome.removals.map(removal => "; removed {removal.order.id} {removal.offered}")
  "{headline}: {fills.join(", ")}{removals.join("")}"
}

test "every order is listed, even if nothing trades" {
  expect summary([]) == "none: "
  expect summary([sell("s", 5, 6), buy("a", 5, 4)]) == "none: a 0, s 0"
}

test "a share that just meets its minimum stands" {
  expect summary([buy("a", 9, 4, minimum: 5), sell("s", 5, 4)]) == "5 at 4.00: a 5, s 5"
}

test "a removal can leave nothing to trade" {
  expect summary([buy("a", 9, 4, minimum: 6), sell("s", 5, 4)]) == "none: s 0; removed a 5"
  expect summary([buy("a", 5, 4), sell("s", 9, 4, minimum: 6)]) == "none: a 0; removed s 5"
}

test "an order that gets nothing isn't removed for a minimum that's within reach" {
  orders = [buy("a", 5, 5), buy("b", 9, 4, minimum: 5), sell("s", 5, 4)]
  expect summary(orders, 5) == "5 at 5.00: a 5, b 0, s 5"
}

test "an order that's out of reach is removed, even if it would have got nothing" {
  orders = [buy("a", 5, 5), buy("b", 9, 4, minimum: 9), sell("s", 5, 4)]
  expect summary(orders, 5) == "5 at 5.00: a 5, s 5; removed b 5"
}

test "an order that's out of reach is offered the lots within reach, and not a share" {
  orders = [buy("a", 90, 4, minimum: 50), buy("b", 10, 4, minimum: 5), sell("s", 10, 4)]
  expect summary(orders) == "10 at 4.00: b 10, s 10; removed a 10"
}

test "the largest minimum is removed first, which can save a smaller one" {
  orders = [buy("a", 90, 4, minimum: 10), buy("b", 10, 4, minimum: 5), sell("s", 10, 4)]
  expect summary(orders) == "10 at 4.00: b 10, s 10; removed a 9"
}

test "the largest minimum is removed first, even if that trades less" {
  orders = [buy("a", 10, 4, minimum: 10), buy("b", 6, 4, minimum: 6), sell("s", 10, 4)]
  expect summary(orders) == "6 at 4.00: b 6, s 6; removed a 6"
}

test "a later order for one lot can undo an exact match, and leave nothing to trade" {
  matched = [buy("a", 10, 4, minimum: 10), sell("s", 10, 4, minimum: 10)]
  expect summary(matched) == "10 at 4.00: a 10, s 10"
  expect summary(matched + [buy("b", 1, 4)]) == "none: b 0; removed a 9; removed s 1"
}

test "a bid whose minimum could never be met doesn't move the price" {
  matched = [buy("a", 10, 12), sell("s", 10, 5)]
  expect summary(matched, 6) == "10 at 6.00: a 10, s 10"
  expect summary(matched + [buy("b", 5000, 11.99, minimum: 5000)], 6)
    == "10 at 6.00: a 10, s 10; removed b 10"
}

test "of equal minimums, the latest is removed first" {
  orders = [
    sell("s", 6, 4, minimum: 6),
    sell("t", 6, 4, minimum: 6),
    sell("u", 6, 4, minimum: 6),
    buy("a", 6, 4),
  ]

  expect summary(orders) == "6 at 4.00: a 6, s 6; removed u 2; removed t 3"
}

test "the price is chosen again after a removal, and the crowded side can change" {
  orders = [
    buy("a", 15, 9, minimum: 15),
    buy("b", 4, 9),
    buy("c", 1, 7),
    sell("s", 10, 5, minimum: 5),
    sell("t", 5, 5),
  ]

  expect summary(orders, 1) == "5 at 5.00: b 4, c 1, t 5; removed a 12; removed s 3"
  expect clear(orders, 1).removals.map(removal => removal.price) == [7.01, 5]
}

test "orders that are out of reach are removed at their own limits" {
  orders = [
    buy("a", 20, 9, minimum: 20),
    buy("b", 4, 7),
    sell("s", 10, 5, minimum: 5),
    sell("t", 5, 6),
  ]

  expect summary(orders, 1) == "4 at 6.00: b 4, t 4; removed a 15; removed s 4"
  expect clear(orders, 1).removals.map(removal => removal.price) == [9, 5]
}

test "an order that was removed doesn't come back" {
  orders = [buy("a", 8, 4, minimum: 8), buy("b", 20, 4, minimum: 7), sell("s", 8, 4)]
  expect summary(orders) == "8 at 4.00: b 8, s 8; removed a 2"
}

test "two orders can't have one id, even on different sides" {
  expect clear([buy("a", 1, 1), buy("b", 1, 1), sell("a", 1, 1)], none) fails :duplicate_id("a")
}

test "a side with more lots than can be counted is refused" {
  most = Int.max_value()
  expect clear([buy("a", most, 1), buy("b", 1, 1)], none) fails :too_many_lots(:buy)
  expect clear([sell("s", most, 1), sell("t", 1, 1)], none) fails :too_many_lots(:sell)
  expect summary([buy("a", most, 1), sell("s", most, 1)]) == "{most} at 1.00: a {most}, s {most}"
}

test "a member's bid at or above its own ask is refused, whatever their minimums" {
  ask = sell("s", 10, 5).for_member("Mill")
  bid = buy("b", 5000, each(5, 5.01), minimum: each(1, 5000)).for_member("Mill")
  expect clear([ask, bid], none) fails :own_cross("Mill", "b", "s")
  expect clear([bid, ask], none) fails :own_cross("Mill", "b", "s")
}

test "a member may be on both sides, if its bids are below its asks" {
  orders = [sell("s", 10, 5).for_member("Mill"), buy("b", 5, 4.99).for_member("Mill")]
  expect summary(orders + [buy("a", 3, 5)]) == "3 at 5.00: a 3, b 0, s 3"
}

test "an order with no member belongs to the member that's named like its id" {
  expect clear([sell("Mill", 1, 5), buy("b", 1, 5).for_member("Mill")], none) fails :own_cross(
    "Mill",
    "b",
    "Mill",
  )
  expect summary([sell("Mill", 1, 5).for_member("Yard"), buy("b", 1, 5).for_member("Mill")])
    == "1 at 5.00: b 1, Mill 1"
}

test "the refusal names the earliest bid that crosses, and the earliest of the lowest asks" {
  orders = [
    buy("a", 1, 3),
    sell("s", 1, 6),
    buy("b", 1, 6),
    sell("t", 1, 4),
    sell("u", 1, 4),
    buy("c", 1, 9),
  ]
  expect clear(orders.map(order => order.for_member("Mill")), none) fails :own_cross(
    "Mill",
    "b",
    "t",
  )
}

test "the other refusals come before a member's" {
  crossed = [sell("Mill", 1, 5), buy("b", 1, 5).for_member("Mill")]
  expect clear(crossed + [buy("b", 1, 1)], none) fails :duplicate_id("b")
  expect clear(crossed + [sell("s", Int.max_value(), 1)], none) fails :too_many_lots(:sell)
}

test "an auction is refused exactly if a member crosses itself" (seed: Int) {
  var rng = random.new(seed)
  drawn = draws.auction(edit rng, most_orders: 12)
  orders = draws.with_members(edit rng, drawn.orders)
  is_crossed = orders.any(bid => orders.any(ask => {
    (bid.side, ask.side) == (:buy, :sell)
      and (bid.member?.value else bid.id) == (ask.member?.value else ask.id)
      and bid.limit >= ask.limit
  }))

  if is_crossed {
    expect clear(orders, none) fails :own_cross(_, _, _)
  } else {
    _ = clear(orders, none)
  }
}

test "members change nothing else in the outcome" (seed: Int) {
  var rng = random.new(seed)
  Auction { orders, last_price } = draws.week(edit rng, most_orders: 60)
  var outcome = clear(orders, last_price)
  for edit fill in outcome.buys { fill.order.member = none }
  for edit fill in outcome.sells { fill.order.member = none }
  for edit removal in outcome.removals { removal.order.member = none }
  expect outcome == clear(orders.map(order => Order { ..order, member: none }), last_price)
}

fn trades(outcome: Outcome) -> List<Fill> {
  (outcome.buys + outcome.sells).filter(fill => fill.lots > 0)
}

test "adding an order whose minimum is beyond its reach changes no price and no trade" (seed: Int) {
  var rng = random.new(seed)
  Auction { orders, last_price } = if rng.chance(0.5) {
    draws.auction(edit rng, most_orders: 20)
  } else {
    draws.thin_auction(edit rng, most_orders: 20)
  }

  before = clear(orders, last_price)
  for side in Side.all {
    room = Int.max_value() - orders.filter(order => order.side == side).sum(order => order.quantity)
    for limit in Set.of(orders.map(order => order.limit)) {
      reached = orders.filter(order => {
        order.side != side
          and if side == :buy { order.limit <= limit } else { order.limit >= limit }
      })

      lots = reached.sum(order => order.quantity)
      if lots >= room { continue }  // Its side would be refused for too many lots.

      for minimum in [lots + 1, room] {
        var more = copy orders
        more.insert(rng.between(0, orders.size), Order {
          id: "added",
          side,
          quantity: room,
          limit,
          minimum,
        })

        after = clear(more, last_price)
        expect after.trade == before.trade and trades(after) == trades(before)
      }
    }
  }
}
