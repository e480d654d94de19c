import random
import ./draws { Auction }
import ./samples { buy, sell }

fn price_of(orders: [Order], last_price: Price?, round_to: Step) -> Price? {
  clear(orders, last_price, round_to).trade?.price
}

test "the price goes to the nearest multiple, and down from halfway" {
  orders = [buy("a", 10, 12), sell("s", 10, 5)]
  expect price_of(orders, 6.24, round_to: 0.50) == 6.00
  expect price_of(orders, 6.25, round_to: 0.50) == 6.00
  expect price_of(orders, 6.26, round_to: 0.50) == 6.50
  expect price_of(orders, 6.50, round_to: 0.50) == 6.50
  expect price_of(orders, 6.27, round_to: 0.01) == 6.27
}

test "the price can round to a limit, but not past one" {
  expect price_of([buy("a", 1, 11.75), sell("s", 1, 11)], 11.74, round_to: 0.25) == 11.75
  expect price_of([buy("a", 1, 11.74), sell("s", 1, 11)], 11.74, round_to: 0.25) == 11.50
  expect price_of([buy("a", 1, 12), sell("s", 1, 11.50)], 11.51, round_to: 0.25) == 11.50
  expect price_of([buy("a", 1, 12), sell("s", 1, 11.51)], 11.51, round_to: 0.25) == 11.75
}

test "with no multiple between the limits, the price isn't rounded" {
  orders = [buy("a", 1, 11.74), sell("s", 1, 11.72)]
  expect price_of(orders, none, round_to: each(0.05, 1, 1000)) == 11.73
}

test "the price doesn't round down to a bid that it had shut out" {
  rest = [buy("b", 5, 8), sell("s", 10, 5)]
  expect price_of([buy("a", 10, 12)] + rest, 6, round_to: 0.25) == 8.25
  expect price_of([buy("a", 10, 8.24)] + rest, 6, round_to: 0.25) == 8.01
}

test "an ask that gets nothing, or an order that was removed, doesn't hold the price" {
  other = each(sell("t", 5, 6.10), buy("b", 99, 6.10, minimum: 99))
  orders = [buy("a", 10, 12), sell("s", 10, 5), other]
  expect price_of(orders, 6.05, round_to: 0.50) == 6.00
  expect price_of(orders, 6.15, round_to: 0.50) == 6.00
  expect price_of(orders, 6.05, round_to: 6.50) == 6.50
}

test "the price can round to zero, but not above the largest price" {
  most: Price = Money.units(Int.max_value())
  expect price_of([buy("a", 1, 1), sell("s", 1, 0)], 0.02, round_to: 0.05) == 0
  expect price_of([buy("a", 1, most), sell("s", 1, 0)], most, round_to: 0.10) == most - 0.07
  expect price_of([buy("a", 1, most), sell("s", 1, 1)], 2, round_to: most) == most
}

test "an outcome has the unrounded price, and says if the nearest multiple was missed" {
  (bid, ask, cleared, is_missed) = each(
    (1200, 1100, 1174, false),  // It's the nearest multiple.
    (1200, 1100, 1175, false),  // It's halfway, and goes down.
    (1200, 1171, 1175, true),   // It's halfway, and has to go up.
    (1179, 1100, 1179, true),   // It has to go to the further one.
    (1174, 1172, 1173, true),   // It can't be rounded.
  )
  orders = [buy("a", 1, Money.units(bid)), sell("s", 1, Money.units(ask))]
  outcome = clear(orders, Money.units(cleared), round_to: 0.10)
  expect outcome.unrounded_price?.units == cleared
  expect outcome.misses_nearest_multiple(0.10) == is_missed
  expect not clear(orders[..1], Money.units(cleared), 0.10).misses_nearest_multiple(0.10)
}

test "rounding changes only the price, and never takes it past a trader's limit" (seed: Int) {
  var rng = random.new(seed)
  Auction { orders, last_price } = draws.auction(edit rng, most_orders: 40)
  plain = clear(orders, last_price)
  rounded = clear(orders, last_price, draws.step(edit rng, orders))
  expect rounded.trade?.volume == plain.trade?.volume
  expect Outcome { ..rounded, trade: plain.trade } == plain
  if rounded.trade is some(trade) {
    expect rounded.buys.all(fill => fill.lots == 0 or trade.price <= fill.order.limit)
    expect rounded.sells.all(fill => fill.lots == 0 or trade.price >= fill.order.limit)
  }
}
