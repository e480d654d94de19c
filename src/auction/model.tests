// Compares the library with a slow auction that tries price after price and hands out odd lots one
// by one. The model uses the library's records, and none of its functions.
import random
import ./auction { Fill, Outcome, Removal }
import ./draws { Auction }
import ./orders { Money, Order, Price, Quantity, Side, Step }
import ./pricing { Trade }

// With so few prices, many orders tie, and there are still gaps between limits.
const top_cents = 9

type Cents = Int where 0 <= it <= top_cents
type Few = Int where 1 <= it <= 12
data Draft { side: Side, quantity: Few, cents: Cents, minimum: Few? }

fn orders_from(drafts: [Draft]) -> List<Order> {
  List.filled_by(drafts.size, at => {
    Draft { side, quantity, cents, minimum } = drafts[at]
    limit = Money.units(cents)
    Order { id: "order {at}", side, quantity, limit, minimum: min(minimum else 1, quantity) }
  })
}

fn is_better(side: Side, a: Price, b: Price) -> Bool {
  if side == :buy { a > b } else { a < b }
}

fn lots_on_offer(orders: [Order], side: Side, price: Price) -> Int {
  orders.sum(order => {
    if order.side == side and not is_better(side, price, order.limit) { order.quantity } else { 0 }
  })
}

// Every price of a small auction. A larger one has too many, but demand and supply only change at a
// limit, so each run of equally good prices has its ends here.
fn cents_to_try(orders: [Order]) -> List<Int> {
  var cents = Set.of(List.filled_by(top_cents + 1, at => at))
  for order in orders {
    limit = order.limit.units
    cents.add(limit)
    if limit > 0 { cents.add(limit - 1) }
    if limit < Int.max_value() { cents.add(limit + 1) }
  }

  cents.keys().sorted()
}

// A lower score is better: it has more volume, or else less leftover demand.
fn score(orders: [Order], cents: Int) -> (Int, Int) {
  demand = lots_on_offer(orders, :buy, Money.units(cents))
  volume = min(demand, lots_on_offer(orders, :sell, Money.units(cents)))
  (-volume, demand - volume)
}

fn model_trade(orders: [Order], last_price: Price?) -> Trade? {
  scored = cents_to_try(orders).map(cents => (cents, score(orders, cents)))
  best = try scored.map(each => each.1).min()
  volume = try Quantity.of(-best.0)

  var tied = scored.filter(each => each.1 == best).map(each => each.0)
  target = last_price?.units else Int((i128(tied[0]) + tied[tied.size - 1]) / 2)
  if score(orders, target) == best { tied.push(target) }
  Trade { price: Money.units(try tied.min_by(cents => (cents - target).abs())), volume }
}

fn model_split(quantities: [Int], available: Int) -> List<Int> {
  wanted = quantities.sum()
  if wanted <= available { return copy quantities }

  owed = quantities.map(quantity => i128(available) * quantity)
  positions = List.filled_by(quantities.size, i => i)
  var shares = owed.map(amount => Int(amount / wanted))
  while shares.sum() < available {
    neediest = positions.min_by(i => (i128(shares[i]) * wanted - owed[i], i))
    shares[neediest else panic("some order has this limit")] += 1
  }

  shares
}

fn model_fills(orders: [Order], volume: Int) -> List<Fill> {
  var fills = orders.map(order => Fill { order, lots: 0 })
  positions = List.filled_by(orders.size, i => i)
  for (side, limit) in Set.of(orders.map(order => (order.side, order.limit))) {
    ahead = orders.sum(other => {
      if other.side == side and is_better(side, other.limit, limit) { other.quantity } else { 0 }
    })

    peers = positions.filter(i => orders[i].side == side and orders[i].limit == limit)
    shares = model_split(peers.map(i => Int(orders[i].quantity)), max(volume - ahead, 0))
    for nth, i in peers { fills[i].lots = shares[nth] }
  }

  fills
}

fn best_first(fills: [Fill], side: Side) -> List<Fill> {
  var listed = fills.filter(fill => fill.order.side == side)
  listed.sort_with((a, b) => is_better(side, a.order.limit, b.order.limit))
  listed
}

fn model_reach(orders: [Order], order: Order) -> Int {
  lots_on_offer(orders, if order.side == :buy { :sell } else { :buy }, order.limit)
}

fn model_outcome(submitted: [Order], last_price: Price?) -> Outcome {
  var orders = copy submitted, removals = List<Removal>()
  loop {
    out_of_reach = List
      .filled_by(orders.size, at => at)
      .filter(at => 0 < model_reach(orders, orders[at]) < orders[at].minimum)
    if out_of_reach.max_by(at => (orders[at].minimum, at)) is some(first) {
      offered = model_reach(orders, orders[first])
      order = orders.remove(first)
      removals.push(Removal { order, price: order.limit, offered })
      continue
    }

    trade = model_trade(orders, last_price)
    fills = model_fills(orders, trade?.volume else 0)

    short = List
      .filled_by(orders.size, at => at)
      .filter(at => fills[at].lots != 0 and fills[at].lots < orders[at].minimum)
    worst = short.max_by(at => (orders[at].minimum, at)) else return Outcome {
      trade,
      unrounded_price: trade?.price,
      buys: best_first(fills, :buy),
      sells: best_first(fills, :sell),
      removals,
    }

    price = trade?.price else panic("an order only gets lots in a trade")
    removals.push(Removal { order: orders.remove(worst), price, offered: fills[worst].lots })
  }
}

test "the outcome matches the model's" (drafts: List<Draft>, last_cents: u8?) {
  orders = orders_from(drafts)
  last_price: Price? = last_cents.map(cents => Money.units(cents))
  expect auction.clear(orders, last_price) == model_outcome(orders, last_price)
}

// Spells the removals in order, with an r for one that was out of reach and an s for a short one.
fn removal_kinds(submitted: [Order], outcome: Outcome) -> Text {
  var orders = copy submitted, kinds = ""
  for removal in outcome.removals {
    kinds.push(if model_reach(orders, removal.order) < removal.order.minimum { 'r' } else { 's' })
    orders.retain(order => order != removal.order)
  }

  kinds
}

// Generated lists are often too short to need several removals, so these are drawn to be crowded.
test "the outcome matches the model's in crowded auctions" {
  var rng = random.new(1), with_several_removals = 0, kinds = List<Text>()
  for _ in 0..5000 {
    drafts = List.filled_by(2 + rng.below(20), _ => {
      Draft {
        side: Side.all[rng.below(2)],
        quantity: 1 + rng.below(12),
        cents: rng.below(top_cents + 1),
        minimum: if rng.below(3) == 0 { none } else { 1 + rng.below(12) },
      }
    })

    orders = orders_from(drafts)
    last_price: Price? = if rng.below(4) == 0 { none } else { Money.units(rng.below(12)) }
    outcome = auction.clear(orders, last_price)
    expect outcome == model_outcome(orders, last_price)
    if outcome.removals.size > 1 { with_several_removals += 1 }
    kinds.push(removal_kinds(orders, outcome))
  }

  expect with_several_removals > 500

  // Each kind of removal follows each kind.
  for pair in ["rr", "rs", "sr", "ss"] { expect kinds.count(each => each.contains(pair)) >= 20 }
}

test "the outcome matches the model's in an auction of any shape" (seed: Int) {
  var rng = random.new(seed)
  Auction { orders, last_price } = draws.auction(edit rng, most_orders: 80)
  expect auction.clear(orders, last_price) == model_outcome(orders, last_price)
}

test "the outcome matches the model's in large auctions" {
  set_time_limit(120s)
  var rng = random.new(2), outcomes = List<Outcome>(), kinds = List<Text>()
  for _ in 0..200 {
    Auction { orders, last_price } = draws.auction(edit rng, most_orders: 250)
    outcome = auction.clear(orders, last_price)
    expect outcome == model_outcome(orders, last_price)
    outcomes.push(outcome)
    kinds.push(removal_kinds(orders, outcome))
  }

  // The draws reach the cases that the small auctions can't.
  with_removals = outcomes.filter(outcome => outcome.removals.size > 1)
  expect with_removals.count(outcome => outcome.buys.size > 100) >= 10
  expect with_removals.count(outcome => outcome.sells.size > 100) >= 10
  expect with_removals.count(outcome => outcome.removals[0].offered > 1 << 32) >= 10
  expect with_removals.count(outcome => outcome.removals[0].price.units > 1 << 32) >= 10
  expect with_removals.count(outcome => outcome.removals.size > 40) >= 5
  expect kinds.count(each => each.count("s") > 40) >= 5
}

test "the outcome matches the model's in thin auctions" {
  set_time_limit(120s)
  var rng = random.new(3), kinds = List<Text>()
  for _ in 0..3000 {
    Auction { orders, last_price } = draws.thin_auction(edit rng, most_orders: 80)
    outcome = auction.clear(orders, last_price)
    expect outcome == model_outcome(orders, last_price)
    kinds.push(removal_kinds(orders, outcome))
  }

  expect kinds.count(each => each.count("r") > 10) >= 10
  expect kinds.count(each => each.contains("sr")) >= 5
}

// Tries every multiple that could matter to a small auction, and takes the nearest that scores as
// well as the price did. `orders` are those that remain.
fn model_rounded(orders: [Order], cents: Int, step: Int) -> Int {
  multiples = List.filled_by(top_cents + 1, nth => nth * step)
  as_good = multiples.filter(each => score(orders, each) == score(orders, cents))
  as_good.min_by(each => ((each - cents).abs(), each)) else cents
}

test "the rounded price matches the model's" {
  var rng = random.new(4), kinds = Map<Text, Int>()
  for _ in 0..10_000 {
    orders = orders_from(List.filled_by(2 + rng.below(5), _ => {
      Draft {
        side: Side.all[rng.below(2)],
        quantity: 1 + rng.below(4),
        cents: rng.below(top_cents + 1),
        minimum: if rng.chance(0.3) { 1 + rng.below(4) } else { none },
      }
    }))

    last_price: Price? = if rng.below(4) == 0 { none } else { Money.units(rng.below(12)) }
    step: Step = Money.units(rng.between(1, top_cents + 1))
    var expected = model_outcome(orders, last_price)
    if edit expected.trade is some(trade) {
      cents = trade.price.units
      left = (expected.buys + expected.sells).map(fill => fill.order)
      trade.price = Money.units(model_rounded(left, cents, step.units))
      kinds.increment(rounding_kind(cents, trade.price.units, step.units))
    }

    expect auction.clear(orders, last_price, step) == expected
  }

  for kind in ["stays", "no multiple", "halfway", "nearest", "further up", "further down"] {
    expect (kinds.get(kind) else 0) >= 20
  }
}

fn rounding_kind(before: Int, after: Int, step: Int) -> Text {
  if after % step != 0 { return "no multiple" }
  if after == before { return "stays" }
  moved = (after - before).abs()
  if 2 * moved == step { return "halfway" }
  if 2 * moved < step { "nearest" } else if after > before { "further up" } else { "further down" }
}
