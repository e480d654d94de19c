// Lemmas that carry the lots from the fills to the lines, and from the pairs to the deliveries.
part of settlement

spec fn side_lots(lines: [Line], side: Side) -> Int {
  lines.sum(line => if line.order.side == side { line.filled else 0 } else { 0 })
}

spec fn member_lots(member: Str, lines: [Line], side: Side) -> Int {
  lines.sum(line => {
    if line.order.side == side and line.order.owner() == member { line.filled else 0 } else { 0 }
  })
}

proof fn ids_stay_distinct(listed: [Order], submitted: [Order]) {
  require is_permutation(listed, submitted), not has_repeated_id(submitted)
  claim not has_repeated_id(listed)
}

proof fn ids_of_parts(outcome: Outcome) {
  require not has_repeated_id(outcome.all_orders())
  claim not has_repeated_id(orders_in(outcome.buys))
  claim not has_repeated_id(orders_in(outcome.sells))
  claim every bought in outcome.buys {
    every sold in outcome.sells { bought.order.id != sold.order.id }
  }

  claim every removal in outcome.removals {
    (every fill in outcome.buys { fill.order.id != removal.order.id })
      and every fill in outcome.sells { fill.order.id != removal.order.id }
  }
}

proof fn lines_add_up(lines: [Line], outcome: Outcome) {
  require is_permutation(lines, lines_in(outcome))
  require every fill in outcome.buys { fill.order.side == :buy }
  require every fill in outcome.sells { fill.order.side == :sell }
  claim side_lots(lines, :buy) == outcome.buys.sum(fill => fill.lots)
  claim side_lots(lines, :sell) == outcome.sells.sum(fill => fill.lots)
  claim every member: Id {
    member_lots(member, lines, :buy) == traded_by(member, outcome.buys)
      and member_lots(member, lines, :sell) == traded_by(member, outcome.sells)
  } by {
    member_lines_add_up(member, outcome.buys, :buy, :sell)
    member_lines_add_up(member, outcome.sells, :sell, :buy)
  }
}

proof fn member_lines_add_up(member: Str, fills: [Fill], side: Side, other: Side) {
  require side != other, every fill in fills { fill.order.side == side }

  spec lines = fills.map(fill => Line { order: fill.order, filled: fill.lots })
  claim member_lots(member, lines, side) == traded_by(member, fills)
  claim member_lots(member, lines, other) == 0
}

proof fn deliveries_go_one_way(deliveries: [Delivery], outcome: Outcome) {
  require outcome.keeps_members_apart()
  require every member: Id {
    delivered_by(member, deliveries) == traded_by(member, outcome.sells)
      and delivered_to(member, deliveries) == traded_by(member, outcome.buys)
  }

  claim every one in deliveries {
    every other in deliveries { one.seller != other.buyer }
  }
}

proof fn price_plays_no_part(lines: [Line], a: Price, b: Price) {
  require side_lots(lines, :sell) == side_lots(lines, :buy) <= Int.max_value()
  claim without_prices(deliveries_for(lines, a)) == without_prices(deliveries_for(lines, b))
}
