// Passes delays along from a translation to those that are made from it.

// The language at this position never leads back to the original.
pub data Circular { at: Size }

// Returns each language's own days plus all the days of the one that it works from. `sources` has
// that one's position, or none for a language that works from the original.
pub fn total_days(own_days: [Size], sources: [Size?]) -> List<Size> fails Circular {
  require sources.size == own_days.size
  claim if succeeds {
    result.size == own_days.size and every at, source in sources {
      if source is some(from) {
        from < result.size and result[at] == own_days[at] + result[from]
      } else {
        result[at] == own_days[at]
      }
    }
  }

  claim if succeeds and own_days.all(days => days == 0) { result.all(days => days == 0) }

  var totals = List.filled(own_days.size, Size(0)), is_settled = List.filled(own_days.size, false)
  while is_settled.find(false) is some(waiting) {
    invariant every k, source in sources {
      if is_settled[k] {
        match source {
          some(from) =>
            from < totals.size and is_settled[from] and totals[k] == own_days[k] + totals[from]
          none => totals[k] == own_days[k]
        }
      }
    }

    at = next_ready(sources, is_settled) else fail Circular { at: waiting }
    totals[at] = own_days[at] + if sources[at] is some(from) { totals[from] } else { 0 }
    is_settled[at] = true
  }

  totals
}

// Finds a language that isn't settled, and doesn't wait for one that isn't.
fn next_ready(sources: [Size?], is_settled: [Bool]) -> Size? {
  for at, source in sources {
    is_waiting = source is some(from) and not is_settled[from]
    if not is_settled[at] and not is_waiting { return at }
  }

  none
}
