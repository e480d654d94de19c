// The library's entry point, which clears a sealed auction at one price.
pub module

part clearing, rounding, rules
part lemmas/carrying_over, lemmas/removals, lemmas/outcomes, lemmas/idle, lemmas/swaying

import ./lemmas/filters {
  filter_is_part, filter_keeps_order, filter_keeps_peers, filters_commute, has_all, is_part_of,
  part_keeps_order, same_orders_same_part,
}
import ./members { find_own_cross, has_own_cross, is_own_cross }
import ./orders {
  Id, Lots, Money, Order, Price, Side, Step, are_distinct, at_limit, no_step, on_side, total_lots,
  willing_lots,
}
import ./pricing {
  best_price_is_unique, best_trade, distance, is_best, is_best_price, leftover_demand,
  same_lots_same_price, same_trading_same_price, trade_alike, trades_most, volume_at,
}
import ./queues { Queue, has_true_times, keeps_time }
import ./rationing { lots_ahead, ration, share_of }
import ./reach {
  OutOfReach, crosses_all_out_of_reach, has_none_out_of_reach, is_next_out_of_reach,
  is_out_of_reach, lots_within_reach, next_out_of_reach, reaches,
}
import ./sharing { is_even_handed }

pub type Trade = pricing.Trade

// `buys` and `sells` have every order that remains, even one that gets no lots, with the best limit
// first. `removals` has the rest, in the order that they were removed. `unrounded_price` is the
// price that the trade would have had with no step.
pub data Outcome {
  trade: Trade?,
  unrounded_price: Price?,
  buys: List<Fill>,
  sells: List<Fill>,
  removals: List<Removal>,
}

pub data Fill { order: Order, lots: Lots }

// The price that was being tried when an order was removed, and the share that it would have had.
// For an order that was out of reach, they're its own limit, and the lots that were within reach.
pub data Removal { order: Order, price: Price, offered: Lots }

pub type Refusal = duplicate_id(Id) | too_many_lots(Side) | own_cross(member: Id, bid: Id, ask: Id)

Refusal is Shown {
  fn text(self) -> Text {
    match self {
      :duplicate_id(id) => "more than one order has the id {id}"
      :too_many_lots(side) => {
        "the {side.name} orders add up to more than {Int.max_value().with_commas()} lots"
      }
      :own_cross(member, bid, ask) => {
        "{member} could trade with itself, since its bid {bid} is at or above its ask {ask}"
      }
    }
  }
}

// Clears the auction. List the orders as they were submitted, with the earliest first.
// The price is then rounded to the nearest multiple of `round_to` that trades as much and leaves as
// little demand, so it never passes a trader's limit. If there's none, it isn't rounded.
pub fn clear(orders: [Order], last_price: Price?, round_to: Step = no_step) -> Outcome
    fails Refusal {
  claim terminates
  claim never panics
  claim fails == (is_malformed(orders) or has_own_cross(orders))

  // A refusal never blames an id, a side or a member that isn't at fault.
  claim if fails :duplicate_id(id) { is_repeated(id, orders) }
  claim if fails :too_many_lots(side) { has_too_many_lots(orders, side) }
  claim if fails :own_cross(member, bid, ask) {
    not is_malformed(orders) and crosses_itself(member, bid, ask, orders)
  }

  claim if succeeds { result.keeps_rules_except_final_tie() }
  claim if succeeds and round_to == no_step { result.keeps_rules_before_rounding(last_price) }

  // No member trades with itself, or both buys and sells.
  claim if succeeds { result.keeps_members_apart() } by { no_cross_keeps_apart(result, orders) }

  // No order is lost, changed or listed twice.
  claim if succeeds { is_permutation(result.all_orders(), orders) }

  // No order that remains is out of reach.
  claim if succeeds { none_out_of_reach(remaining(orders, result.removals)) }

  // Each removal is the one that was called for just then, with its true figures.
  claim if succeeds { removals_are_due(result.removals, orders, last_price) }

  // Nobody is removed while there's enough to go round at their limit.
  claim if succeeds {
    every at, removal in result.removals {
      is_crowded_out(removal.order, remaining(orders, result.removals[..at]))
    }
  } by {
    removal_is_crowded_out(result.removals, at, orders, last_price)
  }

  // The fills are exactly what the orders that remain are due.
  claim if succeeds { result.serves(remaining(orders, result.removals)) }

  if repeated_id(orders) is some(id) { fail :duplicate_id(id) }
  buys = Queue.of(:buy, orders) else fail :too_many_lots(:buy)
  sells = Queue.of(:sell, orders) else fail :too_many_lots(:sell)

  // If no order names a member, then each is the only one that its member has.
  if orders.any(order => order.member is not none) and find_own_cross(orders) is some((bid, ask)) {
    fail :own_cross(orders[bid].owner(), orders[bid].id, orders[ask].id)
  }

  outcome = Clearing { buys, sells, last_price, submitted: proof_only(orders) }.run()
  proof no_order_is_lost(outcome, orders, last_price)
  outcome.rounded(round_to)
}

fn repeated_id(orders: [Order]) -> Id? {
  claim (result is not none) == has_repeated_id(orders)
  claim if result is some(id) { is_repeated(id, orders) }

  var seen = Set<Str>()
  for at, order in orders {
    invariant every id in seen {
      any earlier in 0..at { orders[earlier].id == id }
    }

    if seen.has(order.id) { return order.id }
    seen.add(order.id)
  }

  none
}
