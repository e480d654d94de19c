// Rounds the price of an auction that has cleared, and changes nothing else.
part of auction

// Moves the price to the nearest multiple of the step that's allowed, or the lower of two that are
// as near. If no multiple is allowed, it stays.
fn Outcome.rounded(take self, step: Step) -> Outcome {
  proved require @keeps_rules_except_final_tie()
  claim result.is_rounding_of(old self, step) and result.keeps_rules_except_final_tie()
  claim if step == no_step { result == old self }

  trade = @trade else return self
  excess = Money.units(trade.price.units % step.units)
  if excess == 0 { return self }

  // The prices that are allowed have no gaps, so only the two neighbors need trying.
  below: Price = trade.price - excess
  var price = trade.price
  if @allows_move(trade.price, below) { price = below }
  if below.checked_add(step) is some(above) and @allows_move(trade.price, above) {
    if price != below or step - excess < excess { price = above }
  }

  Outcome { ..self, trade: Trade { ..trade, price } }
}

// Whether something traded at a price other than the multiple that's nearest to the unrounded one,
// or the lower of two that are as near. Pass the step that the auction was cleared with.
pub fn Outcome.misses_nearest_multiple(self, step: Step) -> Bool {
  claim never panics
  claim result
    == (@trade is some(made)
      and @unrounded_price is some(cleared)
      and not is_nearest_multiple(made.price, cleared, step))

  (some(trade), some(unrounded)) = (@trade, @unrounded_price) else return false
  excess = Money.units(unrounded.units % step.units)
  due_move = if excess <= step - excess { -excess } else { step - excess }

  // Any other multiple loses to the one that this move reaches.
  spec nearest = unrounded.units + due_move.units
  prove nearest % step.units == 0
  prove if is_multiple(trade.price, step) and trade.price.units != nearest {
    is_nearer_multiple(nearest, trade.price, unrounded, step)
  }

  trade.price - unrounded != due_move
}

// Whether another price would trade as much, and leave as little demand. It has to suit the same
// buyers, even those that get nothing, and every seller that trades.
fn Outcome.allows_move(self, cleared: Price, other: Price) -> Bool {
  proved require @keeps_rules_except_final_tie() and @trade?.price == cleared
  claim result == are_as_good(other, cleared, orders_in(@buys), orders_in(@sells))

  @buys.all(fill => (fill.order.limit >= other) == (fill.order.limit >= cleared))
    and @sells.all(fill => fill.lots == 0 or fill.order.limit <= other)
}

// The rest are terms for the claims above. They share nothing with the code that they judge.

// The price is rounded, and nothing else differs.
internal spec fn Outcome.is_rounding_of(self, cleared: Outcome, step: Step) -> Bool {
  @buys == cleared.buys
    and @sells == cleared.sells
    and @removals == cleared.removals
    and @unrounded_price == cleared.unrounded_price
    and if cleared.trade is some(before) {
      @trade is some(after)
        and after.volume == before.volume
        and is_rounded(after.price, before.price, step, orders_in(@buys), orders_in(@sells))
    } else {
      @trade is none
    }
}

// Whether a price is the nearest multiple that's as good as the cleared price, or the lower of two
// that are as near. It's the cleared price itself if no multiple is as good.
spec fn is_rounded(
  price: Price,
  cleared: Price,
  step: Step,
  buys: [Order],
  sells: [Order],
) -> Bool {
  are_as_good(price, cleared, buys, sells)
    and (is_multiple(price, step) or price == cleared)
    and every other: Price {
      if is_multiple(other, step) and are_as_good(other, cleared, buys, sells) {
        is_multiple(price, step)
          and (distance(price, cleared), price) <= (distance(other, cleared), other)
      }
    }
}

// Whether two prices trade as much as each other, and leave as much demand.
spec fn are_as_good(a: Price, b: Price, buys: [Order], sells: [Order]) -> Bool {
  volume_at(buys, sells, a) == volume_at(buys, sells, b)
    and leftover_demand(buys, sells, a) == leftover_demand(buys, sells, b)
}

spec fn is_multiple(price: Price, step: Step) -> Bool { price.units % step.units == 0 }

// Whether a price is the nearest multiple of all, or the lower of two that are as near. The others
// are in cents, to take in those that are too large to be a price.
spec fn is_nearest_multiple(price: Price, cleared: Price, step: Step) -> Bool {
  is_multiple(price, step) and every cents in 0..=cleared.units + step.units {
    not is_nearer_multiple(cents, price, cleared, step)
  }
}

spec fn is_nearer_multiple(cents: Int, price: Price, cleared: Price, step: Step) -> Bool {
  cents % step.units == 0
    and (max(cents - cleared.units, cleared.units - cents), cents)
      < (distance(price, cleared), price.units)
}
