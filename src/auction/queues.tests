import ./samples { buy, queue, sell }

test "each side is served by best limit, and then by time" {
  orders = [
    buy("a", 1, 5),
    sell("b", 1, 5),
    buy("c", 1, 6),
    sell("d", 1, 4),
    buy("e", 1, 5),
    sell("f", 1, 5),
  ]

  expect queue(:buy, orders).orders.map(order => order.id) == ["c", "a", "e"]
  expect queue(:sell, orders).orders.map(order => order.id) == ["d", "b", "f"]
}

test "each order keeps its time among both sides, even after a removal" {
  var buys = queue(:buy, [buy("a", 1, 5), sell("s", 1, 5), buy("b", 1, 6), buy("c", 1, 4)])
  expect buys.times == [2, 0, 3]
  expect buys.remove(1).id == "a"
  expect buys.times == [2, 3]
}

test "the last order served is the one that holds the last lot" {
  buys = queue(:buy, [buy("a", 2, 9), buy("b", 3, 8)])
  expect buys.last_served(each(1, 2)) == 0
  expect buys.last_served(each(3, 5)) == 1
}

test "a side whose lots can't be added up is refused" {
  most = Int.max_value()
  expect Queue.of(:buy, [buy("a", most - 1, 1), buy("b", 1, 1), sell("c", 1, 1)]) is not none
  expect Queue.of(:buy, [buy("a", most, 1), buy("b", 1, 1)]) is none
}
