// Decides between groups that want the same passages. Listing every possible group would take
// quadratic memory, so each passage bids for its best one, and bids again if that is spoiled.
import ./groups { Group }
import ./places { Drift }
import ./runs { Span }

// What a group's texts say for it: the highest score goes first, and then the fewest parts. An
// exact group scores its words, and its parts don't count. An edited one scores its similarity.
pub data Rank { score: Int, parts: Int = 0 }

// A bid is tied if it was chosen over another of the same rank.
pub data Bid { group: Group, rank: Rank, drift: Drift, is_tied: Bool = false }

// Ties go by the surroundings, and then by order. Both versions count alike in that, or all the
// bids for a repeated run would have to be made again each time that one of them won.
fn Bid.beats(self, other: Bid) -> Bool { @key() < other.key() }

fn Bid.key(self) -> (Int, Int, Drift, Int, Int, Int) {
  Group { old_span, new_span } = @group
  (-@rank.score, @rank.parts, @drift, old_span.start + new_span.start, old_span.start, old_span.end)
}

// Returns false if the best bid so far would stay as it is.
pub fn Bid.matters(self, best: Bid?) -> Bool { better(best, self) != best }

pub fn better(best: Bid?, bid: Bid) -> Bid {
  leader = best else return bid
  winner = if leader.beats(bid) { leader } else { bid }
  Bid { ..winner, is_tied: winner.is_tied or leader.rank == bid.rank }
}

pub type Auction { open: Heap<Bid> = Heap() }

pub fn Auction.new() -> Auction { Auction {} }

pub fn Auction.offer(edit self, bid: Bid?) {
  if bid is some(offered) { @open.push(offered, (a, b) => a.beats(b)) }
}

// Removes and returns the best bid.
pub fn Auction.next(edit self) -> Bid? { @open.pop((a, b) => a.beats(b)) }

// Returns the groups that need no tie broken, since each outranks every other bid for its passages.
pub fn Auction.clear_groups(self) -> List<Group> {
  var old_leaders = Map<Size, Bid>(), new_leaders = Map<Size, Bid>()
  for bid in @open.unordered() {
    contend(edit old_leaders, bid.group.old_span, bid)
    contend(edit new_leaders, bid.group.new_span, bid)
  }

  var clear = List<Group>()
  for bid in @open.unordered() {
    if leads(old_leaders, bid.group.old_span, bid) and leads(new_leaders, bid.group.new_span, bid) {
      clear.push(bid.group)
    }
  }

  clear
}

fn contend(edit leaders: Map<Size, Bid>, span: Span, bid: Bid) {
  for at in span.start..span.end { leaders[at] = better(leaders.get(at), bid) }
}

fn leads(leaders: Map<Size, Bid>, span: Span, bid: Bid) -> Bool {
  for at in span.start..span.end {
    if leaders.get(at) != bid { return false }
  }

  not bid.is_tied
}
