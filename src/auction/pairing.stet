// Decides who delivers to whom. Members are known here by their positions on their own side, and
// the lower position wins a tie.
import sorted { SortedMap, index_of }
import ./orders { Lots, Quantity }

pub data Pair { seller: Size, buyer: Size, lots: Quantity }

// Takes each member's lots, and returns the pairs in the order that they're made.
pub fn pair_up(sold: [Lots], bought: [Lots]) -> List<Pair> {
  proved require sold.sum() == bought.sum()
  claim terminates
  claim never panics except [sorted.SortedMap.count_one_more]  // That takes 2^48 members.
  claim every pair in result { pair.seller < sold.size and pair.buyer < bought.size }
  claim every seller, lots in sold { lots_from(seller, result) == lots }
  claim every buyer, lots in bought { lots_to(buyer, result) == lots }
  claim result.sum(pair => pair.lots) == sold.sum()

  var pairing = Pairing {
    sellers: Backlog.of(sold),
    buyers: Backlog.of(bought),
    pairs: [],
    sold: proof_only(sold),
    bought: proof_only(bought),
  }

  for lots in reverse sold.sorted() { pairing.pair_equals(lots) }

  // No seller now has the same lots left as a buyer. Only what's left over from a pair can change
  // that, so it's the only amount to look for.
  while pairing.sellers.largest() is some(seller) and pairing.buyers.largest() is some(buyer) {
    decreases pairing.sellers.left.sum()

    left_over = (pairing.sellers.left[seller] - pairing.buyers.left[buyer]).abs()
    pairing.pair(seller, buyer)
    pairing.pair_equals(left_over)
  }

  // The sides have the same lots left, so they run out together.
  prove pairing.sellers.left.sum() == 0 and pairing.buyers.left.sum() == 0
  prove every lots in pairing.sellers.left { lots == 0 }
  prove every lots in pairing.buyers.left { lots == 0 }
  pairing.pairs
}

// `sold` and `bought` are what each member began with, and are only for the claims.
type Pairing {
  sellers: Backlog,
  buyers: Backlog,
  pairs: List<Pair>,
  sold: ProofOnly<[Lots]>,
  bought: ProofOnly<[Lots]>,
}
  claim @accounts_for(@sold, @bought)

spec fn lots_from(seller: Int, pairs: [Pair]) -> Int {
  pairs.sum(pair => if pair.seller == seller { pair.lots } else { 0 })
}

spec fn lots_to(buyer: Int, pairs: [Pair]) -> Int {
  pairs.sum(pair => if pair.buyer == buyer { pair.lots } else { 0 })
}

// Every lot is either paired or left.
spec fn Pairing.accounts_for(self, sold: [Lots], bought: [Lots]) -> Bool {
  @sellers.left.size == sold.size
    and @buyers.left.size == bought.size
    and (every pair in @pairs { pair.seller < sold.size and pair.buyer < bought.size })
    and (every seller, lots in sold { lots_from(seller, @pairs) + @sellers.left[seller] == lots })
    and (every buyer, lots in bought { lots_to(buyer, @pairs) + @buyers.left[buyer] == lots })
    and @pairs.sum(pair => pair.lots) + @sellers.left.sum() == sold.sum()
    and @pairs.sum(pair => pair.lots) + @buyers.left.sum() == bought.sum()
}

// Pairs a seller and a buyer that have exactly these lots left, if there are both.
fn Pairing.pair_equals(edit self, lots: Lots) {
  seller = @sellers.first_with(lots) else return
  buyer = @buyers.first_with(lots) else return
  @pair(seller, buyer)
}

fn Pairing.pair(edit self, seller: Size, buyer: Size) {
  require seller < @sellers.left.size and @sellers.left[seller] > 0
  require buyer < @buyers.left.size and @buyers.left[buyer] > 0

  lots = min(@sellers.left[seller], @buyers.left[buyer])
  @sellers.reduce(seller, lots)
  @buyers.reduce(buyer, lots)
  @pairs.push(Pair { seller, buyer, lots })
}

// The lots that each member on one side has left. `waiting` has the members with any, as their
// negated lots and their positions, so that the one with the most comes first.
type Backlog { left: List<Lots>, waiting: SortedMap<(Int, Size), ()> }
  claim lists_waiting(@waiting, @left)

spec fn lists_waiting(waiting: SortedMap<(Int, Size), ()>, left: [Lots]) -> Bool {
  waiting.is_valid()
    and (every entry in waiting.entries() {
      entry.key.1 < left.size and 0 < left[entry.key.1] == -entry.key.0
    })
    and every member: Size {
      if member < left.size and left[member] > 0 {
        index_of(waiting.entries(), (-left[member], member)) >= 0
      }
    }
}

fn Backlog.of(lots: [Lots]) -> Backlog {
  claim result.left == lots

  var waiting = SortedMap<(Int, Size), ()>()
  for member, amount in lots {
    invariant lists_waiting(waiting, lots[..member])

    if amount > 0 { _ = waiting.put((-amount, member), ()) }
  }

  Backlog { left: copy lots, waiting }
}

fn Backlog.largest(self) -> Size? {
  claim if result is some(member) { member < @left.size and @left[member] > 0 }
  claim if result is none { @left.sum() == 0 }

  (try @waiting.first()).key.1
}

fn Backlog.first_with(self, lots: Lots) -> Size? {
  claim if result is some(member) { member < @left.size and 0 < @left[member] == lots }

  var no_larger = @waiting.iter().at_least((-lots, 0))
  member = (try no_larger.next()).key.1
  if @left[member] == lots { member } else { none }
}

fn Backlog.reduce(edit self, member: Size, lots: Quantity) {
  require member < @left.size and lots <= @left[member]
  claim @left == (old @left).with_item_at(member, (old @left)[member] - lots)

  _ = @waiting.remove((-@left[member], member))
  @left[member] -= lots
  if @left[member] > 0 { _ = @waiting.put((-@left[member], member), ()) }
}
