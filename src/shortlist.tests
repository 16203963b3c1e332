import ./circuit { Parts, Sensitivities }
import ./design { Design }

type Few = Int where 1 <= it <= 4  // With so few, errors often tie and the list often overflows.

fn design_of(error: Int, r1: Few) -> Design {
  Design {
    parts: Parts { r1_milliohms: r1, r2_milliohms: 1, c1_femtofarads: 1, c2_femtofarads: 1 },
    cutoff_hz: 1.0,
    q: 1.0,
    cutoff_error: F64(error),
    q_error: 0.0,
    combined_error: F64(error),
    sensitivities: Sensitivities { r1: 0.0, r2: 0.0, c1: 0.5, c2: -0.5, gain: 1.0 },
  }
}

test "a shortlist keeps what sorting every offer would" (room: Few, offers: List<(Few, Few)>) {
  var shortlist = Shortlist<Design>.new(room)
  for (error, r1) in offers { shortlist.offer(design_of(error, r1)) }

  best = offers.sorted().first_items(room).map(((error, r1)) => design_of(error, r1))
  expect shortlist.best_first() == best
}

test "an empty copy keeps the bar, and takes only what could still be among the best" {
  var shortlist = Shortlist<Design>.new(2)
  for error in [4, 1, 3, 2] { shortlist.offer(design_of(error, 2)) }

  var other = shortlist.empty_copy()
  for error in [3, 2] { other.offer(design_of(error, 1)) }
  expect other.best_first() == [design_of(2, 1)]
}

test "there's room for any number" {
  var shortlist = Shortlist<Design>.new(Int.max_value())
  shortlist.offer(design_of(1, 1))
  expect shortlist.best_first() == [design_of(1, 1)]
}
