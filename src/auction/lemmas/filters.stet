// General facts about filtering a list of orders. None of them is about how an auction clears.
import ../orders { Order, Price, Side, are_distinct, at_limit, on_side }

pub proof fn filters_commute(orders: [Order], f: fn(Order) -> Bool, g: fn(Order) -> Bool) {
  claim orders.filter(f).filter(g) == orders.filter(g).filter(f)
}

proof fn filters_combine(
  orders: [Order],
  f: fn(Order) -> Bool,
  g: fn(Order) -> Bool,
  both: fn(Order) -> Bool,
) {
  require every order in orders { both(order) == (f(order) and g(order)) }
  claim orders.filter(f).filter(g) == orders.filter(both)
}

pub proof fn filter_keeps_distinct(orders: [Order], keep: fn(Order) -> Bool) {
  require are_distinct(orders)
  claim are_distinct(orders.filter(keep))
}

pub proof fn filter_keeps_order(orders: [Order], a: Order, b: Order, keep: fn(Order) -> Bool) {
  require keep(a), keep(b)
  claim appears_before(orders.filter(keep), a, b) == appears_before(orders, a, b)
}

pub proof fn filter_keeps_pairs(
  orders: [Order],
  keep: fn(Order) -> Bool,
  before: fn(Order, Order) -> Bool,
) {
  require every j in 0..orders.size {
    every i in 0..j {
      if keep(orders[i]) and keep(orders[j]) {
        before(orders[i], orders[j]) and not before(orders[j], orders[i])
      }
    }
  }

  claim orders.filter(keep).strictly_sorted(before)
}

pub proof fn filter_keeps_peers(book: [Order], side: Side, limit: Price, keep: fn(Order) -> Bool) {
  require every order in book {
    if order.side == side and order.limit == limit { keep(order) }
  }

  claim at_limit(on_side(book.filter(keep), side), limit) == at_limit(on_side(book, side), limit)
}

// Whether a book is some of the submitted orders, in the same order.
pub spec fn is_part_of(book: [Order], submitted: [Order]) -> Bool {
  opaque
  book == submitted.filter(order => book.has(order))
}

pub spec fn has_all(book: [Order], group: [Order]) -> Bool {
  every order in group { book.has(order) }
}

pub proof fn filter_is_part(book: [Order], submitted: [Order], keep: fn(Order) -> Bool) {
  require is_part_of(book, submitted)
  claim is_part_of(book.filter(keep), submitted)

  spec kept = book.filter(keep)
  unfold is_part_of(book, submitted)
  filters_combine(submitted, order => book.has(order), keep, order => kept.has(order))
}

pub proof fn part_keeps_order(book: [Order], submitted: [Order], a: Order, b: Order) {
  require is_part_of(book, submitted), book.has(a), book.has(b)
  claim appears_before(book, a, b) == appears_before(submitted, a, b)

  unfold is_part_of(book, submitted)
  filter_keeps_order(submitted, a, b, order => book.has(order))
}

pub proof fn same_orders_same_part(a: [Order], b: [Order], submitted: [Order]) {
  require is_part_of(a, submitted), is_part_of(b, submitted), has_all(a, b), has_all(b, a)
  claim a == b

  unfold is_part_of(a, submitted)
  unfold is_part_of(b, submitted)
  filter_same(submitted, order => a.has(order), order => b.has(order))
}
