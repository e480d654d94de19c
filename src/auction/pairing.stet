// Decides who delivers to whom. Members are known here by their positions on their own side, and
// the lower position wins a tie.
import sorted { SortedMap }
import ./orders { Lots, Quantity }

pub data Pair { seller: Size, buyer: Size, lots: Quantity }

// Takes each member's lots, and returns the pairs in the order that they're made.
pub fn pair_up(sold: [Lots], bought: [Lots]) -> List<Pair> {
  var pairing = Pairing { sellers: Backlog.of(sold), buyers: Backlog.of(bought), pairs: [] }
  for lots in reverse sold.sorted() { pairing.pair_equals(lots) }

  // No seller now has the same lots left as a buyer. Only what's left over from a pair can change
  // that, so it's the only amount to look for.
  while pairing.sellers.largest() is some(seller) and pairing.buyers.largest() is some(buyer) {
    left_over = (pairing.sellers.left[seller] - pairing.buyers.left[buyer]).abs()
    pairing.pair(seller, buyer)
    pairing.pair_equals(left_over)
  }

  pairing.pairs
}

type Pairing { sellers: Backlog, buyers: Backlog, pairs: List<Pair> }

// Pairs a seller and a buyer that have exactly these lots left, if there are both.
fn Pairing.pair_equals(edit self, lots: Lots) {
  seller = @sellers.first_with(lots) else return
  buyer = @buyers.first_with(lots) else return
  @pair(seller, buyer)
}

fn Pairing.pair(edit self, seller: Size, buyer: Size) {
  lots = min(@sellers.left[seller], @buyers.left[buyer])
  @sellers.reduce(seller, lots)
  @buyers.reduce(buyer, lots)
  @pairs.push(Pair { seller, buyer, lots })
}

// The lots that each member on one side has left. `waiting` has the members with any, as their
// negated lots and their positions, so that the one with the most comes first.
type Backlog { left: List<Lots>, waiting: SortedMap<(Int, Size), ()> }

fn Backlog.of(lots: [Lots]) -> Backlog {
  var waiting = SortedMap<(Int, Size), ()>()
  for member, amount in lots {
    if amount > 0 { _ = waiting.put((-amount, member), ()) }
  }

  Backlog { left: copy lots, waiting }
}

fn Backlog.largest(self) -> Size? { (try @waiting.first()).key.1 }

fn Backlog.first_with(self, lots: Lots) -> Size? {
  var no_larger = @waiting.iter().at_least((-lots, 0))
  member = (try no_larger.next()).key.1
  if @left[member] == lots { member } else { none }
}

fn Backlog.reduce(edit self, member: Size, lots: Quantity) {
  _ = @waiting.remove((-@left[member], member))
  @left[member] -= lots
  if @left[member] > 0 { _ = @waiting.put((-@left[member], member), ()) }
}
