// Designs a whole filter, by searching for each of its stages.

import ./cascade { Section }
import ./circuit { Response, without_noise }
import ./design { Design, Request, ResultLimit, SensitivityLimit, SpreadLimit, Target, Tolerance }
import ./family { Family, Order }
import ./first_order { Pair, PairRequest, are_the_best_pairs, best_pairs }
import ./search { Canceled, are_the_best, best_designs }
import ./series { Series, Value }

pub type Frequency = F64 where 0.001 <= it <= 1e9, "must be from 0.001 Hz to 1 GHz"

// The whole filter that's wanted. The tolerance, limits and count apply to each stage, as they do
// in a `Request`, but spread and sensitivity don't limit a first-order stage.
pub data FilterRequest {
  response: Response,
  family: Family,
  order: Order,
  // The half-power frequency, or for Chebyshev the edge of the ripple band.
  cutoff_hz: Frequency,
  tolerance: Tolerance,
  max_spread: SpreadLimit,
  max_sensitivity: SensitivityLimit,
  max_gain_sensitivity: SensitivityLimit? = none,
  // The most designs to return for each stage.
  max_results: ResultLimit = 10,
}

// A stage's targets, and the best parts for them. The list is empty if nothing meets the request.
pub type Stage =
  | first_order(target_hz: Target, pairs: List<Pair>)
  // `least_spread` is 4Q², the least that gives exactly the target Q. It's rounded as a sensitivity
  // is.
  | second_order(target_hz: Target, target_q: Target, least_spread: F64, designs: List<Design>)

// A whole filter.
pub data Filter {
  // In order of rising Q. An odd order begins with its first-order stage.
  stages: List<Stage>,
}

// High-pass mirrors low-pass, so what's at k times the cutoff moves to the cutoff divided by k.
fn FilterRequest.hertz(self, multiple: F64) -> F64 {
  match @response {
    :low_pass => @cutoff_hz * multiple
    :high_pass => @cutoff_hz / multiple
  }
}

// Whether a stage has this section's targets.
spec fn aims_at(stage: Stage, section: Section, request: FilterRequest) -> Bool {
  match section {
    :first_order(frequency) => stage is :first_order(hz, _) and hz == request.hertz(frequency)
    :second_order(frequency, q) => stage is :second_order(hz, target_q, least_spread, _)
      and hz == request.hertz(frequency)
      and target_q == q
      and identical(least_spread, without_noise(4.0 * target_q * target_q))
  }
}

// Whether a stage lists what a single search for its targets has to.
spec fn lists_the_best(
  stage: Stage,
  resistors: [Value],
  capacitors: [Value],
  request: FilterRequest,
) -> Bool {
  match stage {
    :first_order(target_hz, pairs) => {
      single = PairRequest {
        frequency_hz: target_hz,
        tolerance: request.tolerance,
        max_results: request.max_results,
      }

      are_the_best_pairs(pairs, resistors, capacitors, single)
    }
    :second_order(target_hz, target_q, _, designs) => {
      single = Request {
        cutoff_hz: target_hz,
        q: target_q,
        tolerance: request.tolerance,
        max_spread: request.max_spread,
        max_sensitivity: request.max_sensitivity,
        max_gain_sensitivity: request.max_gain_sensitivity,
        max_results: request.max_results,
      }

      are_the_best(designs, resistors, capacitors, single, request.response)
    }
  }
}

// Whether there's a stage for each of the sections, in order, and each lists the best parts for it.
pub spec fn are_stages_for(
  stages: [Stage],
  sections: [Section],
  resistors: [Value],
  capacitors: [Value],
  request: FilterRequest,
) -> Bool {
  stages.size == sections.size and every at in 0..stages.size {
    aims_at(stages[at], sections[at], request)
      and lists_the_best(stages[at], resistors, capacitors, request)
  }
}

pub fn best_filter(resistors: Series, capacitors: Series, request: FilterRequest) -> Filter
    fails Canceled {
  claim if succeeds {
    are_stages_for(
      result.stages,
      request.family.sections(request.order),
      resistors,
      capacitors,
      request,
    )
  }

  claim succeeds or search.may_go_on returned false

  ideal = request.family.sections(request.order)
  var stages = List<Stage>()
  for at, section in ideal {
    invariant are_stages_for(stages, ideal[..at], resistors, capacitors, request)

    stages.push(best_stage(section, resistors, capacitors, request))
  }

  Filter { stages }
}

fn best_stage(
  section: Section,
  resistors: Series,
  capacitors: Series,
  request: FilterRequest,
) -> Stage fails Canceled {
  claim if succeeds { aims_at(result, section, request) }
  claim if succeeds { lists_the_best(result, resistors, capacitors, request) }
  claim succeeds or search.may_go_on returned false

  match section {
    :first_order(frequency) => {
      single = PairRequest {
        frequency_hz: target(request.hertz(frequency)),
        tolerance: request.tolerance,
        max_results: request.max_results,
      }

      :first_order(single.frequency_hz, best_pairs(resistors, capacitors, single))
    }
    :second_order(frequency, q) => {
      single = Request {
        cutoff_hz: target(request.hertz(frequency)),
        q: target(q),
        tolerance: request.tolerance,
        max_spread: request.max_spread,
        max_sensitivity: request.max_sensitivity,
        max_gain_sensitivity: request.max_gain_sensitivity,
        max_results: request.max_results,
      }

      designs = best_designs(resistors, capacitors, single, request.response)
      :second_order(single.cutoff_hz, single.q, without_noise(4.0 * single.q * single.q), designs)
    }
  }
}

fn target(figure: F64) -> Target {
  Target.of(figure) else panic("every family's frequencies and Qs are finite and above 0")
}
