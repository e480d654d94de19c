import ./samples { buy, queue, sell }

// The id of the next order to go, and the lots within its reach.
fn next(orders: [Order], removed: Order? = none) -> Text {
  found = next_out_of_reach(queue(:buy, orders), queue(:sell, orders), removed) else return "none"
  "{queue(found.side, orders).orders[found.at].id} {found.lots}"
}

test "an order reaches the lots at its own limit or better, and no others" {
  expect next([buy("a", 9, 5, minimum: 9), sell("s", 1, 4), sell("t", 2, 5), sell("u", 9, 5.01)])
    == "a 3"
  expect next([sell("s", 9, 5, minimum: 9), buy("a", 1, 6), buy("b", 2, 5), buy("c", 9, 4.99)])
    == "s 3"
}

test "an order stays with exactly its minimum within reach, or with nothing" {
  expect next([buy("a", 9, 5, minimum: 4), sell("s", 4, 5)]) == "none"
  expect next([buy("a", 9, 5, minimum: 5), sell("s", 4, 5)]) == "a 4"
  expect next([buy("a", 9, 5, minimum: 5), sell("s", 4, 5.01)]) == "none"
  expect next([buy("a", 9, 5, minimum: 5)]) == "none"
}

test "lots are within reach whatever their own minimums" {
  expect next([buy("a", 9, 5, minimum: 9), sell("s", 4, 5, minimum: 4)]) == "a 4"
  expect next([buy("a", 5, 5, minimum: 5), buy("b", 5, 5), sell("s", 9, 5, minimum: 9)]) == "none"
}

test "the largest minimum on either side goes first, and then the latest" {
  small = [buy("top", 1, 9), sell("bottom", 1, 1)]
  a = buy("a", 9, each(2, 3, 4), minimum: 5)
  b = buy("b", 5, 3, minimum: 5)
  s = sell("s", 5, 8, minimum: 5)
  expect next(small + [a, b, s]) == "s 1"
  expect next(small + [s, a, b]) == "b 1"
  expect next(small + [b, s, a]) == "a 1"
  expect next(small + [sell("t", 6, 7, minimum: 6), a, b, s]) == "t 1"
  expect next(small + [buy("c", 6, 3, minimum: 6), a, b, s]) == "c 1"
}

test "after a removal, the orders that it crossed are looked at, up to its very limit" {
  expect next([buy("a", 9, 5, minimum: 9), sell("s", 4, 1)], removed: sell("t", 5, 5)) == "a 4"
  expect next([sell("s", 9, 5, minimum: 9), buy("a", 4, 9)], removed: buy("b", 5, 5)) == "s 4"
}
