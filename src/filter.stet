// Designs a whole filter, by searching for each of its stages.

import ./answer { are_the_best }
import ./cancel { Canceled, may_go_on }
import ./cascade { Section, deviation_db, gain_db, half_power }
import ./circuit { Response, Setup, without_noise }
import ./design { Design, Request, ResultLimit, SensitivityLimit, SpreadLimit, Target, Tolerance }
import ./family { Family, Order }
import ./first_order { Pair, PairRequest, are_the_best_pairs, best_pairs }
import ./search { best_designs }
import ./series { Series, Value }

pub type Frequency = F64 where 0.001 <= it <= 1e9, "must be from 0.001 Hz to 1 GHz"

// The whole filter that's wanted. The tolerance, limits and count apply to each stage, as they do
// in a `Request`, but spread and sensitivity don't limit a first-order stage.
pub data FilterRequest {
  response: Response,
  family: Family,
  order: Order,
  // The half-power frequency, or for Chebyshev the edge of the ripple band.
  cutoff_hz: Frequency,
  tolerance: Tolerance,
  max_spread: SpreadLimit,
  max_sensitivity: SensitivityLimit,
  max_gain_sensitivity: SensitivityLimit? = none,
  // The most designs to return for each stage.
  max_results: ResultLimit = 10,
  // The frequencies at which to report the gain.
  gains_at_hz: List<Frequency> = [],
}

// A stage's targets, and the best parts for them. The list is empty if nothing meets the request.
pub type Stage =
  | first_order(target_hz: Target, pairs: List<Pair>)
  // `least_spread` is 4Q², the least that gives exactly the target Q. It's rounded as a sensitivity
  // is.
  | second_order(target_hz: Target, target_q: Target, least_spread: F64, designs: List<Design>)

// The gain at one frequency, beside the ideal filter's. Both are rounded as a sensitivity is.
pub data Gain { frequency_hz: F64, gain_db: F64, ideal_db: F64 }

// What the filter does when it's built from each stage's first design.
pub data Figures {
  // One for each of the request's frequencies, in its order.
  gains: List<Gain>,
  // Where the gain crosses -3.0103 dB, to one part in a million. If it does so more than once, this
  // is the crossing furthest toward the stopband.
  half_power_hz: F64,
  // The largest difference, either way, between the gain and the ideal's anywhere in the passband,
  // to within 0.001 dB. The passband runs from 0 to the cutoff, or for high-pass from there upward.
  deviation_db: F64,
}

// A whole filter.
pub data Filter {
  // In order of rising Q. An odd order begins with its first-order stage.
  stages: List<Stage>,
  // There are none if any stage's list is empty.
  figures: Figures?,
}

// High-pass mirrors low-pass, so what's at k times the cutoff moves to the cutoff divided by k.
fn FilterRequest.hertz(self, multiple: F64) -> F64 {
  match @response {
    :low_pass => @cutoff_hz * multiple
    :high_pass => @cutoff_hz / multiple
  }
}

// This is the inverse of `hertz`.
fn FilterRequest.multiple(self, hertz: F64) -> F64 {
  match @response {
    :low_pass => hertz / @cutoff_hz
    :high_pass => @cutoff_hz / hertz
  }
}

// Whether a stage has this section's targets.
spec fn aims_at(stage: Stage, section: Section, request: FilterRequest) -> Bool {
  match section {
    :first_order(frequency) => stage is :first_order(hz, _) and hz == request.hertz(frequency)
    :second_order(frequency, q) => stage is :second_order(hz, target_q, least_spread, _)
      and hz == request.hertz(frequency)
      and target_q == q
      and identical(least_spread, without_noise(4.0 * target_q * target_q))
  }
}

// Whether a stage lists what a single search for its targets has to, with this setup.
spec fn lists_the_best(
  stage: Stage,
  resistors: [Value],
  capacitors: [Value],
  request: FilterRequest,
  setup: Setup,
) -> Bool {
  match stage {
    :first_order(target_hz, pairs) => {
      single = PairRequest {
        frequency_hz: target_hz,
        tolerance: request.tolerance,
        max_results: request.max_results,
        source: setup.source,
      }

      are_the_best_pairs(pairs, resistors, capacitors, single)
    }
    :second_order(target_hz, target_q, _, designs) => {
      single = Request {
        cutoff_hz: target_hz,
        q: target_q,
        tolerance: request.tolerance,
        max_spread: request.max_spread,
        max_sensitivity: request.max_sensitivity,
        max_gain_sensitivity: request.max_gain_sensitivity,
        max_results: request.max_results,
      }

      are_the_best(designs, resistors, capacitors, single, setup)
    }
  }
}

// Whether there's a stage for each of the sections, in order, and each lists the best parts for it.
// The setup is the first stage's, and its source drives no other.
pub spec fn are_stages_for(
  stages: [Stage],
  sections: [Section],
  resistors: [Value],
  capacitors: [Value],
  request: FilterRequest,
  setup: Setup,
) -> Bool {
  stages.size == sections.size and every at in 0..stages.size {
    aims_at(stages[at], sections[at], request)
      and lists_the_best(
        stages[at],
        resistors,
        capacitors,
        request,
        if at == 0 { setup } else { Setup { ..setup, source: 0 } },
      )
  }
}

pub spec fn is_unmet(stage: Stage) -> Bool {
  match stage {
    :first_order(_, pairs) => pairs.is_empty()
    :second_order(_, _, _, designs) => designs.is_empty()
  }
}

// Whether a section has the frequency and Q of the first parts that a stage lists.
spec fn is_built_from(section: Section, stage: Stage, request: FilterRequest) -> Bool {
  match stage {
    :first_order(_, pairs) =>
      pairs.size > 0 and identical(section, :first_order(request.multiple(pairs[0].frequency_hz)))
    :second_order(_, _, _, designs) => designs.size > 0
      and identical(section, :second_order(request.multiple(designs[0].cutoff_hz), designs[0].q))
  }
}

spec fn are_built_from(built: [Section], stages: [Stage], request: FilterRequest) -> Bool {
  built.size == stages.size
    and every at in 0..built.size { is_built_from(built[at], stages[at], request) }
}

spec fn is_gain_at(
  gain: Gain,
  hz: F64,
  built: List<Section>,
  ideal: List<Section>,
  request: FilterRequest,
) -> Bool {
  gain.frequency_hz == hz
    and identical(gain.gain_db, without_noise(gain_db(built, request.multiple(hz))))
    and identical(gain.ideal_db, without_noise(gain_db(ideal, request.multiple(hz))))
}

// Whether these are the figures of the filter that's built from each stage's first design.
pub spec fn are_figures_of(
  figures: Figures,
  stages: [Stage],
  ideal: List<Section>,
  request: FilterRequest,
) -> Bool {
  any built: List<Section> {
    are_built_from(built, stages, request)
      and identical(figures.half_power_hz, request.hertz(half_power(built)))
      and identical(figures.deviation_db, deviation_db(built, ideal))
      and figures.gains.size == request.gains_at_hz.size
      and every at, hz in request.gains_at_hz {
        is_gain_at(figures.gains[at], hz, built, ideal, request)
      }
  }
}

// The setup is that of the filter as a whole, and so of its first stage.
pub fn best_filter(
  resistors: Series,
  capacitors: Series,
  request: FilterRequest,
  setup: Setup,
) -> Filter fails Canceled {
  proved require setup.response == request.response

  spec sections = request.family.sections(request.order)

  claim if succeeds {
    are_stages_for(result.stages, sections, resistors, capacitors, request, setup)
  }

  claim if succeeds {
    (result.figures is none) == any stage in result.stages { is_unmet(stage) }
  }

  claim if succeeds and result.figures is some(figures) {
    are_figures_of(figures, result.stages, sections, request)
  }

  claim succeeds or may_go_on returned false

  ideal = request.family.sections(request.order)
  var stages = List<Stage>()
  for at, section in ideal {
    // Each later stage follows a buffer, which is a perfect source.
    stage_setup = if at == 0 { setup } else { Setup.with_perfect_source(setup.response) }
    stages.push(best_stage(section, resistors, capacitors, request, stage_setup))
  }

  figures = figures_of(stages, ideal, request)
  Filter { stages, figures }
}

fn best_stage(
  section: Section,
  resistors: Series,
  capacitors: Series,
  request: FilterRequest,
  setup: Setup,
) -> Stage fails Canceled {
  claim if succeeds { aims_at(result, section, request) }
  claim if succeeds {
    lists_the_best(result, resistors, capacitors, request, setup)
  }

  claim succeeds or may_go_on returned false

  match section {
    :first_order(frequency) => {
      single = PairRequest {
        frequency_hz: target(request.hertz(frequency)),
        tolerance: request.tolerance,
        max_results: request.max_results,
        source: setup.source,
      }

      :first_order(single.frequency_hz, best_pairs(resistors, capacitors, single))
    }
    :second_order(frequency, q) => {
      single = Request {
        cutoff_hz: target(request.hertz(frequency)),
        q: target(q),
        tolerance: request.tolerance,
        max_spread: request.max_spread,
        max_sensitivity: request.max_sensitivity,
        max_gain_sensitivity: request.max_gain_sensitivity,
        max_results: request.max_results,
      }

      designs = best_designs(resistors, capacitors, single, setup)
      :second_order(single.cutoff_hz, single.q, without_noise(4.0 * single.q * single.q), designs)
    }
  }
}

fn target(figure: F64) -> Target {
  Target.of(figure) else panic("every family's frequencies and Qs are finite and above 0")
}

// Returns none if a stage has nothing to build it from.
fn figures_of(stages: [Stage], ideal: List<Section>, request: FilterRequest) -> Figures? {
  claim (result is none) == any stage in stages { is_unmet(stage) }
  claim if result is some(figures) { are_figures_of(figures, stages, ideal, request) }

  var built = List<Section>()
  for at, stage in stages {
    invariant are_built_from(built, stages[..at], request)

    built.push(match stage {
      :first_order(_, pairs) => :first_order(request.multiple((try pairs.first()).frequency_hz))
      :second_order(_, _, _, designs) => {
        first = try designs.first()
        :second_order(request.multiple(first.cutoff_hz), first.q)
      }
    })
  }

  gains = request.gains_at_hz.map(hz => Gain {
    frequency_hz: hz,
    gain_db: without_noise(gain_db(built, request.multiple(hz))),
    ideal_db: without_noise(gain_db(ideal, request.multiple(hz))),
  })

  Figures {
    gains,
    half_power_hz: request.hertz(half_power(built)),
    deviation_db: deviation_db(built, ideal),
  }
}
