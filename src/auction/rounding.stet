// Rounds the price of an auction that has cleared, and changes nothing else.
part of auction

fn Outcome.rounded(take self, step: Step) -> Outcome {
  proved require @keeps_rules_except_final_tie()
  claim result.is_rounding_of(old self, step) and result.keeps_rules_except_final_tie()
  claim if step == no_step { result == old self }

  trade = @trade else return self
  price = @rounded_price(trade.price, step)
  Outcome { ..self, trade: Trade { ..trade, price } }
}

// Returns the nearest multiple of the step that's allowed, or the lower of two that are as near. If
// no multiple is allowed, it returns the cleared price.
fn Outcome.rounded_price(self, cleared: Price, step: Step) -> Price {
  proved require @keeps_rules_except_final_tie() and @trade?.price == cleared
  claim is_rounded(result, cleared, step, orders_in(@buys), orders_in(@sells))

  Multiples { nearer, further } = Multiples.around(cleared, step)
  if nearer == cleared { return cleared }

  // The prices that are allowed have no gaps, so only the two neighbors need trying.
  if nearer is some(price) and @allows_move(cleared, price) { return price }
  if further is some(price) and @allows_move(cleared, price) { return price }
  cleared
}

// Whether something traded at a price other than the multiple that's nearest to the unrounded one,
// or the lower of two that are as near. Pass the step that the auction was cleared with.
pub fn Outcome.misses_nearest_multiple(self, step: Step) -> Bool {
  claim never panics
  claim result
    == (@trade is some(made)
      and @unrounded_price is some(cleared)
      and not is_nearest_multiple(made.price, cleared, step))

  (some(trade), some(unrounded)) = (@trade, @unrounded_price) else return false
  proof only_the_nearer_is_nearest(trade.price, unrounded, step)
  Multiples.around(unrounded, step).nearer != trade.price
}

// The two multiples of a step that a price lies between. One that's too large to be a price is
// none.
data Multiples { nearer: Price?, further: Price? }

// From halfway, the lower one counts as nearer. A price that's a multiple is its own nearer one.
fn Multiples.around(price: Price, step: Step) -> Multiples {
  claim if result.nearer is some(multiple) { is_multiple(multiple, step) }
  claim if result.further is some(multiple) { is_multiple(multiple, step) }

  excess = Money.units(price.units % step.units)
  below: Price = price - excess
  above: Price? = below.checked_add(step)
  prove below.units % step.units == 0 and (below.units + step.units) % step.units == 0
  if excess <= step - excess {
    Multiples { nearer: below, further: above }
  } else {
    Multiples { nearer: above, further: below }
  }
}

// Whether another price would trade as much, and leave as little demand. It has to suit the same
// buyers, even those that get nothing, and every seller that trades.
fn Outcome.allows_move(self, cleared: Price, other: Price) -> Bool {
  proved require @keeps_rules_except_final_tie() and @trade?.price == cleared
  claim result == are_as_good(other, cleared, orders_in(@buys), orders_in(@sells))

  @buys.all(fill => (fill.order.limit >= other) == (fill.order.limit >= cleared))
    and @sells.all(fill => fill.lots == 0 or fill.order.limit <= other)
}

// The rest are terms and a lemma for the claims above. The terms call none of the code.

// The price is rounded, and nothing else differs.
internal spec fn Outcome.is_rounding_of(self, cleared: Outcome, step: Step) -> Bool {
  @buys == cleared.buys
    and @sells == cleared.sells
    and @removals == cleared.removals
    and @unrounded_price == cleared.unrounded_price
    and if cleared.trade is some(before) {
      @trade is some(after)
        and after.volume == before.volume
        and is_rounded(after.price, before.price, step, orders_in(@buys), orders_in(@sells))
    } else {
      @trade is none
    }
}

// Whether a price is the nearest multiple that's as good as the cleared price, or the lower of two
// that are as near. It's the cleared price itself if no multiple is as good.
spec fn is_rounded(
  price: Price,
  cleared: Price,
  step: Step,
  buys: [Order],
  sells: [Order],
) -> Bool {
  are_as_good(price, cleared, buys, sells)
    and (is_multiple(price, step) or price == cleared)
    and every other: Price {
      if is_multiple(other, step) and are_as_good(other, cleared, buys, sells) {
        is_multiple(price, step)
          and (distance(price, cleared), price) <= (distance(other, cleared), other)
      }
    }
}

// Whether two prices trade as much as each other, and leave as much demand.
spec fn are_as_good(a: Price, b: Price, buys: [Order], sells: [Order]) -> Bool {
  volume_at(buys, sells, a) == volume_at(buys, sells, b)
    and leftover_demand(buys, sells, a) == leftover_demand(buys, sells, b)
}

spec fn is_multiple(price: Price, step: Step) -> Bool { price.units % step.units == 0 }

// Whether a price is the nearest multiple of all, or the lower of two that are as near. The others
// are in cents, to take in those that are too large to be a price.
spec fn is_nearest_multiple(price: Price, cleared: Price, step: Step) -> Bool {
  is_multiple(price, step) and every cents in 0..=cleared.units + step.units {
    not is_nearer_multiple(cents, price, cleared, step)
  }
}

spec fn is_nearer_multiple(cents: Int, price: Price, cleared: Price, step: Step) -> Bool {
  cents % step.units == 0
    and (max(cents - cleared.units, cleared.units - cents), cents)
      < (distance(price, cleared), price.units)
}

proof fn only_the_nearer_is_nearest(price: Price, cleared: Price, step: Step) {
  claim is_nearest_multiple(price, cleared, step)
    == (Multiples.around(cleared, step).nearer == price)

  // Any other multiple loses to this one, even if it's too large to be a price.
  spec excess = cleared.units % step.units
  spec nearest = cleared.units - excess + if 2 * excess <= step.units { 0 } else { step.units }
  prove nearest % step.units == 0
  prove if is_multiple(price, step) and price.units != nearest {
    is_nearer_multiple(nearest, price, cleared, step)
  }
}
