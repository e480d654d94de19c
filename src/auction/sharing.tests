import random
import ./draws

type WholeLots = Decimal(0)

// std's split follows the same rule, and somebody else wrote it.
test "the shares are those of std's largest remainder method" (seed: Int) {
  var rng = random.new(seed)
  orders = draws.auction(edit rng, most_orders: 500).orders
  if orders.is_empty() { return }
  weights = orders.map(order => Int(order.quantity))
  lots = draws.one_of(edit rng, [1, 1 + rng.below(weights.sum()), weights.sum()])

  expected = WholeLots.units(lots).split_by_weights(weights) else panic("the weights are positive")
  expect share_by_size(orders, lots) == expected.map(share => Lots(share.units))
}
