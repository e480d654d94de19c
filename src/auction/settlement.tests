import random
import ./draws { Auction }
import ./samples { buy, sell }

// Sums up the deliveries as in "Mill>Ann 5".
fn summary(orders: [Order]) -> Text {
  deliveries = Settlement.of(orders, none).deliveries
  deliveries.map(each => "{each.seller}>{each.buyer} {each.lots}").join(", ")
}

test "if nothing trades, nothing is delivered" {
  expect summary([]) == ""
  expect summary([buy("a", 5, 4), sell("s", 5, 6)]) == ""
}

test "a member's fills are added up before it's paired" {
  orders = [buy("a", 2, 5).for_member("Ann"), buy("Bob", 4, 5), buy("b", 3, 6).for_member("Ann")]
  expect summary(orders + [sell("s", 4, 5), sell("t", 5, 5)]) == "t>Ann 5, s>Bob 4"
}

test "a tie goes to the earliest order that traded, and not the best limit or an idle order" {
  idle = each(sell("y", 5, 9), sell("y", 50, 1, minimum: 50), buy("y", 5, 0))
  orders = [idle.for_member("Yard"), sell("Mill", 5, 4), sell("z", 5, 3).for_member("Yard")]
  expect summary(orders + [buy("Ann", 10, 6)]) == "Mill>Ann 5, Yard>Ann 5"
}

test "a delivery can be smaller than a minimum" {
  orders = [buy("Ann", 10, 5, minimum: 10), sell("s", 9, 5), sell("t", 1, 5)]
  expect summary(orders) == "s>Ann 9, t>Ann 1"
}

test "orders that can't be cleared aren't settled" {
  expect Settlement.of([buy("a", 1, 1), sell("a", 1, 1)], none) fails :duplicate_id("a")
}

data Party { member: Id, side: Side, left: Lots }

// Follows "How it settles" in README.md, and calls nothing that settles.
fn model_deliveries(orders: [Order], outcome: Outcome) -> List<Delivery> {
  var parties = List<Party>(), deliveries = List<Delivery>()
  fills = outcome.buys + outcome.sells
  for order in orders {
    fill = fills.first_where(each => each.order == order and each.lots > 0) else continue
    member = order.member?.value else order.id
    if parties.find_where(party => party.member == member) is some(at) {
      parties[at].left += fill.lots
    } else {
      parties.push(Party { member, side: order.side, left: fill.lots })
    }
  }

  while parties.any(party => party.left > 0) {
    sold = parties.filter(party => party.side == :sell).map(party => party.left)
    bought = parties.filter(party => party.side == :buy).map(party => party.left)
    equal = sold.filter(lots => lots > 0 and bought.has(lots)).max()
    seller = earliest(parties, :sell, equal else sold.max())
    buyer = earliest(parties, :buy, equal else bought.max())
    lots = min(parties[seller].left, parties[buyer].left)
    parties[seller].left -= lots
    parties[buyer].left -= lots
    price = outcome.trade?.price else panic("an order only gets lots in a trade")
    deliveries.push(Delivery {
      seller: parties[seller].member,
      buyer: parties[buyer].member,
      lots,
      price,
    })
  }

  deliveries
}

fn earliest(parties: [Party], side: Side, left: Lots?) -> Size {
  parties.find_where(party => party.side == side and party.left == left)
    else panic("some member has those lots")
}

test "the deliveries match the model's" {
  set_time_limit(120s)
  var rng = random.new(1), sizes = List<Size>()
  for _ in 0..2000 {
    Auction { orders, last_price } = draws.week(edit rng, most_orders: 80)
    settled = Settlement.of(orders, last_price)
    expect settled.outcome == auction.clear(orders, last_price)
    expect settled.deliveries == model_deliveries(orders, settled.outcome)
    sizes.push(settled.deliveries.size)
  }

  expect sizes.count(size => size > 20) >= 100
}

test "rounding changes the deliveries' price, and not who delivers what to whom" (seed: Int) {
  var rng = random.new(seed)
  Auction { orders, last_price } = draws.week(edit rng, most_orders: 40)
  step = draws.step(edit rng, orders)
  plain = Settlement.of(orders, last_price)
  rounded = Settlement.of(orders, last_price, step)
  expect rounded.outcome == auction.clear(orders, last_price, step) and rounded.lines == plain.lines

  price = rounded.outcome.trade?.price else 0
  expect rounded.deliveries == plain.deliveries.map(each => Delivery { ..each, price })
}
