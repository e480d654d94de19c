// Compares the library with a slow auction that tries every price and hands out odd lots one by
// one. The model uses the library's records, and none of its functions.
import random
import ./auction { Fill, Outcome, Removal }
import ./orders { Lots, Money, Order, Price, Quantity, Side }
import ./pricing { Trade }

// With so few prices, many orders tie, and there are still gaps between limits.
const top_cents = 9

type Cents = Int where 0 <= it <= top_cents
type Few = Int where 1 <= it <= 12
data Draft { side: Side, quantity: Few, cents: Cents, minimum: Few? }

fn orders_from(drafts: [Draft]) -> List<Order> {
  List.filled_by(drafts.size, at => {
    Draft { side, quantity, cents, minimum } = drafts[at]
    limit = Money.units(cents)
    Order { id: "order {at}", side, quantity, limit, minimum: min(minimum else 1, quantity) }
  })
}

fn is_better(side: Side, a: Price, b: Price) -> Bool {
  if side == :buy { a > b } else { a < b }
}

fn lots_on_offer(orders: [Order], side: Side, price: Price) -> Int {
  orders
    .filter(order => order.side == side and not is_better(side, price, order.limit))
    .sum(order => order.quantity)
}

fn model_trade(orders: [Order], last_price: Price?) -> Trade? {
  demand_at = List.filled_by(top_cents + 1, at => lots_on_offer(orders, :buy, Money.units(at)))
  supply_at = List.filled_by(top_cents + 1, at => lots_on_offer(orders, :sell, Money.units(at)))
  var prices = List.filled_by(top_cents + 1, cents => cents)

  volume = try prices.map(cents => min(demand_at[cents], supply_at[cents])).max()
  if volume == 0 { return none }
  prices.retain(cents => min(demand_at[cents], supply_at[cents]) == volume)

  least_leftover = try prices.map(cents => demand_at[cents] - volume).min()
  prices.retain(cents => demand_at[cents] - volume == least_leftover)

  target = last_price?.units else ((prices[0] + prices[prices.size - 1]) / 2)
  Trade { price: Money.units(try prices.min_by(cents => (cents - target).abs())), volume }
}

fn model_share(orders: [Order], at: Int, volume: Int) -> Lots {
  Order { side, limit, quantity, .. } = orders[at]
  ahead = orders.filter(other => other.side == side and is_better(side, other.limit, limit))
  available = max(volume - ahead.sum(other => other.quantity), 0)
  peers = List
    .filled_by(orders.size, i => i)
    .filter(i => orders[i].side == side and orders[i].limit == limit)
  wanted = peers.sum(i => orders[i].quantity)
  if wanted <= available { return quantity }

  var shares = Map.of(peers, i => (i, available * orders[i].quantity / wanted))
  while shares.values().sum() < available {
    neediest =
      peers.min_by(i => ((shares.get(i) else 0) * wanted - available * orders[i].quantity, i))
    shares.increment(neediest else panic("an order is its own peer"))
  }

  shares.get(at) else panic("an order is its own peer")
}

fn best_first(fills: [Fill], side: Side) -> List<Fill> {
  var listed = fills.filter(fill => fill.order.side == side)
  listed.sort_with((a, b) => is_better(side, a.order.limit, b.order.limit))
  listed
}

fn model_outcome(submitted: [Order], last_price: Price?) -> Outcome {
  var orders = copy submitted, removals = List<Removal>()
  loop {
    trade = model_trade(orders, last_price)
    fills = List.filled_by(orders.size, at => {
      Fill { order: orders[at], lots: model_share(orders, at, trade?.volume else 0) }
    })

    short = List
      .filled_by(orders.size, at => at)
      .filter(at => fills[at].lots != 0 and fills[at].lots < orders[at].minimum)
    worst = short.max_by(at => (orders[at].minimum, at)) else return Outcome {
      trade,
      buys: best_first(fills, :buy),
      sells: best_first(fills, :sell),
      removals,
    }

    price = trade?.price else panic("an order only gets lots in a trade")
    removals.push(Removal { order: orders.remove(worst), price, offered: fills[worst].lots })
  }
}

test "the outcome matches the model's" (drafts: List<Draft>, last_cents: u8?) {
  orders = orders_from(drafts)
  last_price: Price? = last_cents.map(cents => Money.units(cents))
  expect auction.clear(orders, last_price) == model_outcome(orders, last_price)
}

// Generated lists are often too short to need several removals, so these are drawn to be crowded.
test "the outcome matches the model's in crowded auctions" {
  var rng = random.new(1), with_several_removals = 0
  for _ in 0..2000 {
    drafts = List.filled_by(2 + rng.below(20), _ => {
      Draft {
        side: Side.all[rng.below(2)],
        quantity: 1 + rng.below(12),
        cents: rng.below(top_cents + 1),
        minimum: if rng.below(3) == 0 { none } else { 1 + rng.below(12) },
      }
    })

    orders = orders_from(drafts)
    last_price: Price? = if rng.below(4) == 0 { none } else { Money.units(rng.below(12)) }
    outcome = auction.clear(orders, last_price)
    expect outcome == model_outcome(orders, last_price)
    if outcome.removals.size > 1 { with_several_removals += 1 }
  }

  expect with_several_removals > 200
}
