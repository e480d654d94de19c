import ./orders { Order }
import ./samples { buy, queue, sell }

fn trade_for(orders: [Order], last_price: Price?) -> Trade? {
  best_trade(queue(:buy, orders), queue(:sell, orders), last_price)
}

test "nothing trades unless a bid reaches an ask" {
  expect trade_for([], 5) is none
  expect trade_for([buy("a", 1, 5)], 5) is none
  expect trade_for([sell("a", 1, 5)], 5) is none
  expect trade_for([buy("a", 1, 4.99), sell("b", 1, 5)], 5) is none
  expect trade_for([buy("a", 1, 5), sell("b", 1, 5)], 9) == Trade { price: 5, volume: 1 }
}

test "volume counts for more than leftover demand or last week's price" {
  orders = [buy("a", 5, 9), buy("b", 100, 6), sell("c", 6, 6)]
  expect trade_for(orders, 9) == Trade { price: 6, volume: 6 }
}

test "leftover demand counts for more than last week's price" {
  orders = [buy("a", 10, 9), buy("b", 5, 7), sell("c", 10, 4)]
  expect trade_for(orders, 5) == Trade { price: 7.01, volume: 10 }
}

test "unsold supply isn't leftover demand" {
  orders = [buy("a", 10, 9), sell("b", 10, 4), sell("c", 5, 6)]
  expect trade_for(orders, 8) == Trade { price: 8, volume: 10 }
}

test "the last tie goes to the price closest to last week's" {
  orders = [buy("a", 10, 9), sell("b", 10, 4)]
  expect trade_for(orders, 6.37)?.price == 6.37
  expect trade_for(orders, 1)?.price == 4
  expect trade_for(orders, 20)?.price == 9
}

test "without last week's price, it goes to the middle, rounded down" {
  expect trade_for([buy("a", 10, 9.01), sell("b", 10, 4)], none)?.price == 6.50
}

test "the largest prices and quantities don't overflow" {
  most = Int.max_value()
  dearest = Money.units(most)
  orders = [buy("a", most - 1, dearest), buy("b", 1, dearest - cent), sell("c", most, 0)]
  expect trade_for(orders, dearest) == Trade { price: dearest - cent, volume: most }
  expect trade_for(orders, none) == Trade { price: Money.units(most / 2), volume: most }
}
