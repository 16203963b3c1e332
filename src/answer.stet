// What a search for a second-order stage has to list. The claims judge the search by this, so it
// says nothing of how the designs are found.

import ./circuit { Parts, Setup }
import ./design { Design, Request, meets }
import ./ranking { has_no_repeats, is_ranked }
import ./series { Value }

spec fn can_be_bought(parts: Parts, resistors: [Value], capacitors: [Value]) -> Bool {
  resistors.has(parts.r1_milliohms)
    and resistors.has(parts.r2_milliohms)
    and capacitors.has(parts.c1_femtofarads)
    and capacitors.has(parts.c2_femtofarads)
}

// Swapping a low-pass stage's resistors, or a high-pass stage's capacitors, leaves the cutoff and Q
// as they were. This is the order that has the lower gain sensitivity, and the only one listed. But
// a source adds to just one of the resistors, so then the two orders are different filters.
spec fn is_listed_order(parts: Parts, setup: Setup) -> Bool {
  match setup.response {
    :low_pass => setup.source > 0 or parts.r1_milliohms <= parts.r2_milliohms
    :high_pass => parts.c2_femtofarads <= parts.c1_femtofarads
  }
}

// Whether a design is made of the listed values in that order, and meets the request.
pub spec fn qualifies(
  design: Design,
  resistors: [Value],
  capacitors: [Value],
  request: Request,
  setup: Setup,
) -> Bool {
  can_be_bought(design.parts, resistors, capacitors)
    and is_listed_order(design.parts, setup)
    and meets(design, request, setup)
}

pub spec fn all_qualify(
  designs: [Design],
  resistors: [Value],
  capacitors: [Value],
  request: Request,
  setup: Setup,
) -> Bool {
  every design in designs { qualifies(design, resistors, capacitors, request, setup) }
}

// Whether every design that qualifies is listed, unless the list is full of better ones.
spec fn omits_none(
  designs: [Design],
  resistors: [Value],
  capacitors: [Value],
  request: Request,
  setup: Setup,
) -> Bool {
  every design: Design {
    if qualifies(design, resistors, capacitors, request, setup) {
      (any listed in designs { listed.parts == design.parts })
        or (designs.size == request.max_results
          and every listed in designs { listed.outranks(design) })
    }
  }
}

// Whether these are the designs that a search should list: the best that qualify, in order.
pub spec fn are_the_best(
  designs: [Design],
  resistors: [Value],
  capacitors: [Value],
  request: Request,
  setup: Setup,
) -> Bool {
  all_qualify(designs, resistors, capacitors, request, setup)
    and designs.size <= request.max_results
    and has_no_repeats(designs)
    and is_ranked(designs)
    and omits_none(designs, resistors, capacitors, request, setup)
}

// Whether there's a first design whenever any qualifies, and none has a smaller error than it.
pub spec fn leads_with_the_best(
  designs: [Design],
  resistors: [Value],
  capacitors: [Value],
  request: Request,
  setup: Setup,
) -> Bool {
  every design: Design {
    if qualifies(design, resistors, capacitors, request, setup) {
      designs.size > 0 and designs[0].combined_error <= design.combined_error
    }
  }
}
