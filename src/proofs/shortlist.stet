// Why cutting a sorted list down to its room loses only items that are outdone.

part of shortlist

spec fn survives_cut<T: Ranked>(item: T, sorted: [T], room: Int) -> Bool {
  require room >= 1

  best = sorted[..min(room, sorted.size)]
  rivals(item, best) >= min(rivals(item, sorted), room)
    and if has_equal(item, sorted) { is_kept_or_outdone(item, best, room) }
}

// If an item's rivals run past the cut, then all that are kept are its rivals.
proof fn cut_is_fair<T: Ranked>(item: T, sorted: [T], room: Int) {
  require room >= 1
  require every other in sorted { not other.miss().is_nan() }
  require every j in 0..sorted.size {
    every i in 0..j { not sorted[j].outranks(sorted[i]) }
  }

  claim survives_cut(item, sorted, room)

  if room < sorted.size {
    best = sorted[..room]
    prove rivals(item, sorted) == rivals(item, best) + rivals(item, sorted[room..])
  }
}
