import ./samples { buy, queue, sell }

fn at_one_limit(quantities: [Quantity], volume: Quantity) -> List<Lots> {
  ration(queue(:buy, quantities.map(quantity => buy("a", quantity, 5))), volume)
}

test "better limits fill completely before worse ones get anything" {
  buys = queue(:buy, [buy("a", 2, 9), buy("b", 100, 8), buy("c", 100, 7)])
  expect ration(buys, 1) == [1, 0, 0]
  expect ration(buys, 10) == [2, 8, 0]
  expect ration(buys, 202) == [2, 100, 100]

  sells = queue(:sell, [sell("a", 2, 7), sell("b", 6, 8), sell("c", 2, 8), sell("d", 9, 9)])
  expect ration(sells, 6) == [2, 3, 1, 0]
}

test "equal limits share in proportion to size" {
  expect at_one_limit([10, 30, 60], 50) == [5, 15, 30]
}

test "an odd lot goes to the order that lost the most by rounding" {
  expect at_one_limit([1, 9], 1) == [0, 1]
  expect at_one_limit([9, 1], 7) == [6, 1]
}

test "of orders that lost the same, the earlier gets the odd lot" {
  expect at_one_limit([5, 5, 5], 5) == [2, 2, 1]
  expect at_one_limit([1, 3], 2) == [1, 1]
  expect at_one_limit([3, 1], 2) == [2, 0]
}

test "the largest quantities are shared exactly" {
  half = Int.max_value() / 2
  expect at_one_limit([half, half + 1], 2 * half) == [half, half]
}
