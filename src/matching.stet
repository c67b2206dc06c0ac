// Records which passage of the old version became which passage of the new one.

// Each list gives a passage's partner, by its position in the other version.
pub type Matching { pub readonly new_of: List<Size?>, pub readonly old_of: List<Size?> }
  // Partners name each other, so no passage has two.
  claim every i, partner in @new_of {
    if partner is some(j) { j < @old_of.size and @old_of[j] == i }
  }
  claim every j, partner in @old_of {
    if partner is some(i) { i < @new_of.size and @new_of[i] == j }
  }

pub fn Matching.new(old_count: Size, new_count: Size) -> Matching {
  Matching { new_of: List.filled(old_count, none), old_of: List.filled(new_count, none) }
}

pub fn Matching.pair(edit self, i: Size, j: Size) {
  require i < @new_of.size, j < @old_of.size, @new_of[i] is none, @old_of[j] is none

  @new_of[i] = j
  @old_of[j] = i
}

pub fn Matching.pair_all(edit self, pairs: [(Size, Size)]) {
  claim @extends(old self)
  claim every pair in pairs { @new_of.get(pair.0) == some(some(pair.1)) }
  claim every j, partner in @old_of {
    partner == (old self).old_of[j] or pairs.any(pair => partner == pair.0 and pair.1 == j)
  }

  for (i, j) in pairs { @pair(i, j) }
}

// Returns true if every pair of `earlier` is still a pair.
pub spec fn Matching.extends(self, earlier: Matching) -> Bool {
  @new_of.size == earlier.new_of.size
    and @old_of.size == earlier.old_of.size
    and (every i, partner in earlier.new_of { partner is none or @new_of[i] == partner })
    and (every j, partner in earlier.old_of { partner is none or @old_of[j] == partner })
}

// Says for each new passage whether it has moved. The longest run of pairs that are in the same
// order in both versions stays put, so inserting or deleting a passage moves no other.
pub fn Matching.moves(self) -> List<Bool> {
  // Of the runs of n + 1 pairs so far, ends[n] is the last pair of the one that ends earliest.
  var ends = List<(Size, Size)>(), previous = List<Size?>.filled(@old_of.size, none)
  for j, partner in @old_of {
    i = partner else continue
    length = ends.partition_point(end => end.0 < i)
    if length > 0 { previous[j] = ends[length - 1].1 }
    if length == ends.size { ends.push((i, j)) } else { ends[length] = (i, j) }
  }

  var is_moved = @old_of.map(partner => partner is not none)
  var staying = ends.last().map(end => end.1)
  while staying is some(j) {
    is_moved[j] = false
    staying = previous[j]
  }

  is_moved
}
