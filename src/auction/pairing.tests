import random { Rng }
import ./draws { one_of }

// Sums up the pairs as in "0>1 5", where seller 0 delivers 5 lots to buyer 1.
fn summary(sold: [Lots], bought: [Lots]) -> Text {
  pair_up(sold, bought).map(pair => "{pair.seller}>{pair.buyer} {pair.lots}").join(", ")
}

test "with no lots, there are no pairs" {
  expect summary([], []) == ""
  expect summary([0], [0, 0]) == ""
}

test "equal amounts are paired first, from the largest down" {
  expect summary([2, 20, 3], [11, 3, 9, 2]) == "2>1 3, 0>3 2, 1>0 11, 1>2 9"
}

test "what's left over is paired with its equal, ahead of larger amounts" {
  expect summary([10, 7], [8, 2, 4, 3]) == "0>0 8, 0>1 2, 1>2 4, 1>3 3"
  expect summary([8, 2, 4, 3], [10, 7]) == "0>0 8, 1>0 2, 2>1 4, 3>1 3"
}

test "of members that tie, the first is taken" {
  expect summary([5, 5], [5, 5]) == "0>0 5, 1>1 5"
  expect summary([3, 3], [2, 2, 2]) == "0>0 2, 1>1 2, 0>2 1, 1>2 1"
}

// Pairs the largest amount that a seller and a buyer both have left, or else the two with the most.
// It looks at every seller and buyer each time.
fn model_pairs(sold: [Lots], bought: [Lots]) -> List<Pair> {
  var sellers = copy sold, buyers = copy bought, pairs = List<Pair>()
  while sellers.any(lots => lots > 0) {
    equal = sellers.filter(lots => lots > 0 and buyers.has(lots)).max()
    seller = first_to_have(sellers, equal else sellers.max())
    buyer = first_to_have(buyers, equal else buyers.max())
    lots = min(sellers[seller], buyers[buyer])
    sellers[seller] -= lots
    buyers[buyer] -= lots
    pairs.push(Pair { seller, buyer, lots })
  }

  pairs
}

fn first_to_have(members: [Lots], lots: Lots?) -> Size {
  members.find_where(each => each == lots) else panic("some member has those lots")
}

// Cuts a total into parts, some of which may be 0.
fn split(edit rng: Rng, total: Lots, most_parts: Int) -> List<Lots> {
  cuts = [0] + List.filled_by(rng.below(most_parts), _ => rng.below(total)).sorted() + [total]
  List.filled_by(cuts.size - 1, at => cuts[at + 1] - cuts[at])
}

test "the pairs match the model's" {
  var rng = random.new(1)
  for _ in 0..3000 {
    total = one_of(edit rng, [5, 30, 200, 5000, Int.max_value()])
    most_parts = one_of(edit rng, [3, 10, 80])
    sold = split(edit rng, total, most_parts)
    bought = split(edit rng, total, most_parts)
    expect pair_up(sold, bought) == model_pairs(sold, bought)
  }
}
