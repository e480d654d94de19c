// Lemmas that an outcome lists every order once, and has no member on both sides of a trade.
part of auction

proof fn moving_keeps_all(book: [Order], at: Int, removed: [Order], submitted: [Order]) {
  require 0 <= at < book.size, is_permutation(book + removed, submitted)
  claim is_permutation(book.without(at) + (removed + [book[at]]), submitted)
}

// Each removal moves exactly one order out of the book.
proof fn removals_are_the_rest(removals: [Removal], submitted: [Order], last_price: Price?) {
  require are_distinct(submitted), removals_are_due(removals, submitted, last_price)
  claim are_distinct(remaining(submitted, removals))
  claim is_permutation(
    remaining(submitted, removals) + removals.map(removal => removal.order),
    submitted,
  )

  if removals.last() is some(last) {
    spec earlier = removals[..removals.size - 1]
    spec book = remaining(submitted, earlier)
    unfold removals_are_due(removals, submitted, last_price)
    prove every at in 0..=earlier.size { earlier[..at] == removals[..at] }
    unfold removals_are_due(earlier, submitted, last_price)
    removals_are_the_rest(earlier, submitted, last_price)
    prove last.is_due(book, last_price)
    prove book.has(last.order) by { unfold last.is_due(book, last_price) }
    if book.find(last.order) is some(at) {
      dropping_takes_one(book, at)
      moving_keeps_all(book, at, earlier.map(removal => removal.order), submitted)
    }

    prove removals.map(removal => removal.order)
      == earlier.map(removal => removal.order) + [last.order]
  }
}

proof fn no_order_is_lost(outcome: Outcome, submitted: [Order], last_price: Price?) {
  spec book = remaining(submitted, outcome.removals)

  require are_distinct(submitted),
    removals_are_due(outcome.removals, submitted, last_price),
    outcome.serves(book)

  claim is_permutation(outcome.all_orders(), submitted)

  removals_are_the_rest(outcome.removals, submitted, last_price)
}

// A bid and an ask that both trade both accept the price, so they cross.
proof fn no_cross_keeps_apart(outcome: Outcome, submitted: [Order]) {
  require outcome.keeps_rules_except_final_tie(), is_permutation(outcome.all_orders(), submitted)
  require not has_own_cross(submitted)
  claim outcome.keeps_members_apart()

  prove every fill in outcome.buys { submitted.has(fill.order) }
  prove every fill in outcome.sells { submitted.has(fill.order) }
}
