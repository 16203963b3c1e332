// The order in which designs, and a first-order stage's pairs, are listed.

// A choice of parts, which can be ranked against others of its kind. Each kind has its own error
// and its own parts, so it says here how they rank. It says so twice: once for the code that sorts,
// and once for the claims that check the sort.
pub trait Ranked: Plain {
  type TieBreaker: Plain + Ordered
  type Choice: Plain + Equal

  // How far it is from its targets. The smaller, the better.
  miss(self) -> F64

  // Of two that miss by as much, the one with the smaller of these comes first.
  tie_breaker(self) -> Self.TieBreaker

  // The parts that it's made of.
  spec choice(self) -> Self.Choice

  // Whether it has to be listed ahead of the other.
  spec outranks(self, other: Self) -> Bool
}

pub spec fn is_among<T: Ranked>(item: T, items: [T]) -> Bool {
  any other in items { identical(item, other) }
}

pub spec fn has_no_repeats<T: Ranked>(items: [T]) -> Bool {
  items.all_distinct(item => item.choice())
}

pub spec fn is_ranked<T: Ranked>(items: [T]) -> Bool {
  every j in 0..items.size {
    every i in 0..j { items[i].outranks(items[j]) }
  }
}
