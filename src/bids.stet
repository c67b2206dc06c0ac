// Decides between groups that want the same passages. Listing every possible group would take
// quadratic memory, so each passage bids for its best one, and bids again if that is spoiled.
import ./groups { Group }
import ./matching { Matching }
import ./places { Drift }
import ./words { Word }

// What a group's texts say for it. The lowest goes first.
pub type Rank = (Int, Int)

pub data Bid { group: Group, rank: Rank, drift: Drift }

// Ties go by the surroundings, and then by order. Both versions count alike in that, or all the
// bids for a repeated run would have to be made again each time that one of them won.
fn Bid.beats(self, other: Bid) -> Bool { @key() < other.key() }

fn Bid.key(self) -> (Rank, Drift, Int, Int, Int) {
  old_span = @group.old_span
  (@rank, @drift, old_span.start + @group.new_span.start, old_span.start, old_span.end)
}

// Returns false if the best bid so far would stay as it is.
pub fn Bid.matters(self, best: Bid?) -> Bool { better(best, self) != best }

pub fn better(best: Bid?, bid: Bid) -> Bid {
  if best is some(leader) and leader.beats(bid) { leader } else { bid }
}

pub type Auction { open: Heap<Bid> = Heap() }

pub fn Auction.new() -> Auction { Auction {} }

pub fn Auction.offer(edit self, bid: Bid?) {
  if bid is some(offered) { @open.push(offered, (a, b) => a.beats(b)) }
}

// Removes and returns the best bid.
pub fn Auction.next(edit self) -> Bid? { @open.pop((a, b) => a.beats(b)) }

// Adds the bid's group to the matching, or returns false if a better one has taken part of it.
pub fn Auction.award(
  self,
  bid: Bid,
  edit matching: Matching,
  old_texts: [List<Word>],
  new_texts: [List<Word>],
) -> Bool {
  if not bid.group.is_free(matching, old_texts, new_texts) { return false }
  groups.add(edit matching, old_texts, new_texts, bid.group)
  true
}
