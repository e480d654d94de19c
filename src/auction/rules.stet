// The rules that `clear` is proved to keep. None of this is built into a program.
part of auction

spec fn orders_in(fills: [Fill]) -> [Order] { fills.map(fill => fill.order) }

// The lots bought equal the lots sold.
spec fn Outcome.is_balanced(self) -> Bool {
  volume = if @trade is some(trade) { trade.volume } else { 0 }
  @buys.sum(fill => fill.lots) == volume and @sells.sum(fill => fill.lots) == volume
}

// Each fill is on the right side. If it has any lots, they're at a price and in a quantity that its
// order allows.
spec fn keeps_terms(fills: [Fill], side: Side, trade: Trade?) -> Bool {
  every fill in fills {
    fill.order.side == side
      and if fill.lots > 0 {
        trade is some(made)
          and fill.order.accepts(made.price)
          and fill.order.minimum <= fill.lots <= fill.order.quantity
      }
  }
}

// Better prices fill completely before worse ones get anything.
spec fn keeps_priority(fills: [Fill]) -> Bool {
  every better in fills {
    every worse in fills {
      if better.order.beats(worse.order) and worse.lots > 0 { better.lots == better.order.quantity }
    }
  }
}

// At one limit, nobody gets less for asking for more, or for asking sooner.
spec fn keeps_size_and_time(fills: [Fill]) -> Bool {
  every j, later in fills {
    every i in 0..j {
      if fills[i].order.limit == later.order.limit {
        is_even_handed(fills[i].order, fills[i].lots, later.order, later.lots)
      }
    }
  }
}

// An order is only removed for a share below its minimum, at a price that it accepts.
spec fn Removal.is_justified(self) -> Bool {
  0 < @offered < @order.minimum and @order.accepts(@price)
}

spec fn Outcome.keeps_rules(self, last_price: Price?) -> Bool {
  @is_balanced()
    and keeps_terms(@buys, :buy, @trade)
    and keeps_terms(@sells, :sell, @trade)
    and keeps_priority(@buys)
    and keeps_priority(@sells)
    and keeps_size_and_time(@buys)
    and keeps_size_and_time(@sells)
    and is_best(@trade, orders_in(@buys), orders_in(@sells), last_price)
    and every removal in @removals { removal.is_justified() }
}

spec fn Outcome.all_orders(self) -> [Order] {
  orders_in(@buys) + orders_in(@sells) + @removals.map(removal => removal.order)
}

spec fn has_repeated_id(orders: [Order]) -> Bool {
  any j in 0..orders.size {
    any i in 0..j { orders[i].id == orders[j].id }
  }
}

spec fn has_too_many_lots(orders: [Order], side: Side) -> Bool {
  total_lots(orders.filter(order => order.side == side)) > Int.max_value()
}
