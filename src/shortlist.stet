// Keeps the best of the designs, or of the first-order pairs, that it's offered.

part proofs/shortlist

import ./design { ResultLimit }
import ./ranking { Ranked, has_no_repeats, is_among, is_ranked }

pub type Shortlist<T: Ranked> {
  pub readonly room: ResultLimit,
  pub readonly items: List<T> = [],
  // An item that misses by more than this can't be among the best.
  pub readonly bar: F64 = F64.infinity(),
  // The bar that it began with. What's above that is left to the list that it's a copy of.
  pub readonly first_bar: ProofOnly<F64> = proof_only(F64.infinity()),
}
  claim every item in @items { not item.miss().is_nan() }
  // The bar only comes down once there are enough items under it to fill the list.
  claim identical(@bar, @first_bar) or @items.count(item => item.miss() <= @bar) >= @room

// How many of the items outrank this one.
spec fn rivals<T: Ranked>(item: T, items: [T]) -> Int { items.count(other => other.outranks(item)) }

// Whether the item is there, or one that ties with it. Of two that tie, a cut may keep either.
spec fn has_equal<T: Ranked>(item: T, items: [T]) -> Bool {
  any other in items {
    other.choice() == item.choice() and other.miss() == item.miss()
  }
}

// Whether an item is in a list, or else the list has enough better ones to fill the room.
pub spec fn is_kept_or_outdone<T: Ranked>(item: T, items: [T], room: Int) -> Bool {
  has_equal(item, items) or rivals(item, items) >= room
}

// Whether the item has had its chance, so that there's no need to offer it.
pub spec fn Shortlist.accounts_for(self, item: T) -> Bool {
  not (item.miss() <= @first_bar) or is_kept_or_outdone(item, @items, @room)
}

// An item that's above the bar can be skipped.
pub proof fn bar_is_fair<T: Ranked>(shortlist: Shortlist<T>) {
  claim every item: T {
    if not (item.miss() <= shortlist.bar) { shortlist.accounts_for(item) }
  }
}

pub fn Shortlist.new(room: ResultLimit) -> Shortlist<T> { Shortlist { room } }

// Returns an empty list with the same room and bar, to be filled apart and then merged back.
pub fn Shortlist.empty_copy(self) -> Shortlist<T> {
  Shortlist { room: @room, bar: @bar, first_bar: proof_only(@bar) }
}

pub fn Shortlist.offer(edit self, item: T) {
  claim @room == old @room and identical(@first_bar, old @first_bar)
  claim every kept in @items { identical(kept, item) or is_among(kept, old @items) }
  claim if has_no_repeats(old @items)
      and every kept in old @items { kept.choice() != item.choice() } {
    has_no_repeats(@items)
  }

  // Nothing is dropped unless enough better items are kept.
  claim @accounts_for(item)
  claim every other: T {
    if (old self).accounts_for(other) { @accounts_for(other) }
  }

  claim every other: T {
    if other.miss() <= @first_bar {
      rivals(other, @items) >= min(rivals(other, old @items) + Int(item.outranks(other)), @room)
    }
  }

  @add(item)
  @make_room()
}

// This is the first half of an offer, for a caller that makes room itself after many.
pub fn Shortlist.add(edit self, item: T) {
  // A NaN fails this test, so it's kept out. It couldn't be sorted.
  if item.miss() <= @bar { @items.push(item) }
}

// Letting the list grow to twice its room spreads the cost of a sort over many offers.
pub fn Shortlist.make_room(edit self) {
  if @items.size / 2 >= @room { @trim() }
}

// Offers each of the items that an empty copy was filled with.
pub fn Shortlist.merge(edit self, found: [T]) {
  spec are_new = has_no_repeats(old @items) and has_no_repeats(found) and every kept in old @items {
    every item in found { kept.choice() != item.choice() }
  }

  claim @room == old @room and identical(@first_bar, old @first_bar)
  claim every kept in @items { is_among(kept, found) or is_among(kept, old @items) }
  claim if are_new { has_no_repeats(@items) }
  claim every other: T {
    if (old self).accounts_for(other) or is_kept_or_outdone(other, found, @room) {
      @accounts_for(other)
    }
  }

  for at, item in found {
    invariant every kept in @items { is_among(kept, found[..at]) or is_among(kept, old @items) }
    invariant every other: T {
      if (old self).accounts_for(other) or has_equal(other, found[..at]) { @accounts_for(other) }
    }

    invariant every other: T {
      if other.miss() <= @first_bar {
        rivals(other, @items) >= min(rivals(other, found[..at]), @room)
      }
    }

    @offer(item)
  }
}

pub fn Shortlist.best_first(take self) -> List<T> {
  claim result.size <= (old self).room
  claim every kept in result { is_among(kept, (old self).items) }
  claim if has_no_repeats((old self).items) { has_no_repeats(result) and is_ranked(result) }
  claim every item: T {
    if is_kept_or_outdone(item, (old self).items, (old self).room) {
      has_equal(item, result)
        or (result.size == (old self).room and every kept in result { kept.outranks(item) })
    }
  }

  @trim()
  @items
}

// Sorts the items, and drops those that there's no room for.
pub fn Shortlist.trim(edit self) {
  claim every kept in @items { is_among(kept, old @items) }
  claim if has_no_repeats(old @items) { has_no_repeats(@items) and is_ranked(@items) }
  claim every item: T { rivals(item, @items) >= min(rivals(item, old @items), @room) }

  claim every item: T {
    if has_equal(item, old @items) { is_kept_or_outdone(item, @items, @room) }
  }

  // The parts break ties, so the order doesn't depend on which was offered first.
  @items.sort_by(item => (item.miss(), item.tie_breaker()))
  spec sorted = @items
  prove every item: T { survives_cut(item, sorted, @room) } by { cut_is_fair(item, sorted, @room) }

  @items.truncate(@room)
  if @items.size == @room { @bar = @items[@room - 1].miss() }
}
