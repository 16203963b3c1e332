import tasks

import ./circuit { Parts, Source }

const tables = embed "../tables/"

fn supplied(name: Str, component: series.Component) -> Series {
  (_, bytes) = tables.first_where(file => file.0 == name) else panic("{name} is missing")
  series.in_order(series.parse(bytes.utf8() else panic("{name} isn't text"), component))
}

// Searches one of the supplied resistor tables, with E12 capacitors.
fn filter_from(resistors: Str, request: FilterRequest, source: Source = 0) -> Filter {
  best_filter(
    supplied("resistors-{resistors}.txt", :resistor),
    supplied("capacitors-e12.txt", :capacitor),
    request,
    Setup { response: request.response, source },
  )
}

// Writes a value such as 4.7k. Each prefix is 1,000 times the one before it.
fn with_prefix(value: Value, prefixes: [Str]) -> Text {
  step = ("{value}".size - 1) / 3
  "{F64(value) / F64(Int(1_000).pow(step))}{prefixes[step]}"
}

fn format_ohms(value: Value) -> Text { with_prefix(value, ["m", "", "k", "M"]) }

fn format_farads(value: Value) -> Text { with_prefix(value, ["f", "p", "n", "u"]) }

fn Parts.summary(self) -> Text {
  resistors = "{format_ohms(@r1_milliohms)} {format_ohms(@r2_milliohms)}"
  "{resistors} {format_farads(@c1_femtofarads)} {format_farads(@c2_femtofarads)}"
}

// Returns the targets, and then all of the pairs or the first design.
fn Stage.summary(self) -> Text {
  match self {
    :first_order(hz, pairs) => {
      listed =
        pairs.map(pair => "{format_ohms(pair.r_milliohms)} {format_farads(pair.c_femtofarads)}")
      "{hz.to_fixed(3)} Hz: {listed.join(", ")}"
    }
    :second_order(hz, q, _, designs) => {
      first = designs.first().map(design => design.parts.summary()) else "none"
      "{hz.to_fixed(3)} Hz, Q {q.to_fixed(5)}: {first}"
    }
  }
}

fn Filter.summary(self) -> List<Text> { @stages.map(stage => stage.summary()) }

// Each gain is given as its frequency, its value and the ideal's.
fn Filter.expect_figures(self, gains: [Text], half_power_hz: F64, places: Int, deviation: Str) {
  figures = @figures else panic("every stage has a design")
  expect figures.gains.map(gain => {
    "{gain.frequency_hz} Hz: {gain.gain_db.to_fixed(3)}, {gain.ideal_db.to_fixed(3)}"
  }) == gains

  expect figures.half_power_hz.round_to(places) == half_power_hz
  expect figures.deviation_db.to_fixed(3) == deviation
}

fn Stage.least_spread(self) -> F64 {
  :second_order(_, _, spread, _) = self else panic("a first-order stage has no spread")
  spread
}

const butterworth = FilterRequest {
  response: :low_pass,
  family: :butterworth,
  order: 4,
  cutoff_hz: 1_000.0,
  tolerance: 0.01,
  max_spread: 10.0,
  max_sensitivity: 0.5,
  max_results: 3,
  gains_at_hz: [2_000.0],
}

const chebyshev_high_pass = FilterRequest {
  ..butterworth,
  response: :high_pass,
  family: :chebyshev(1.0),
  order: 5,
  tolerance: 0.02,
  max_spread: 150.0,
  gains_at_hz: [2_000.0, 500.0],
}

test "a fourth-order Butterworth low-pass" {
  found = filter_from("e96", butterworth)
  expect found.summary() == [
    "1000.000 Hz, Q 0.54120: 6.81k 36.5k 15n 6.8n",
    "1000.000 Hz, Q 1.30656: 2.74k 2.8k 150n 22n",
  ]

  expect found.stages.map(stage => stage.least_spread().to_fixed(3)) == ["1.172", "6.828"]
  found.expect_figures(["2000 Hz: -24.108, -24.099"], 998.99, 2, "0.018")
}

test "a third-order Bessel low-pass" {
  found = filter_from("e96", FilterRequest { ..butterworth, family: :bessel, order: 3 })
  expect found.summary() == [
    "1322.676 Hz: 2.15k 56n, 21.5k 5.6n, 215k 560p",
    "1447.617 Hz, Q 0.69105: 1.15k 4.75k 82n 27n",
  ]

  found.expect_figures(["2000 Hz: -12.015, -12.000"], 998.5245, 4, "0.010")
}

test "a fourth-order Butterworth from 50 ohms, which drive only its first stage" {
  found = filter_from("e96", butterworth, source: 50_000)
  expect found.summary() == [
    "1000.000 Hz, Q 0.54120: 8.25k 11.3k 18n 15n",
    "1000.000 Hz, Q 1.30656: 2.74k 2.8k 150n 22n",
  ]

  :second_order(_, _, _, designs) = found.stages[0] else panic("the order is even")
  expect designs[0].cutoff_hz.to_fixed(2) == "1000.14" and designs[0].q.to_fixed(5) == "0.54127"
  expect found.stages[0].least_spread().to_fixed(3) == "1.172"
  expect found.stages[1] == filter_from("e96", butterworth).stages[1]
  found.expect_figures(["2000 Hz: -24.093, -24.099"], 999.86, 2, "0.004")
}

test "a third-order Bessel from 600 ohms, which drive only its first-order stage" {
  request = FilterRequest { ..butterworth, family: :bessel, order: 3 }
  found = filter_from("e96", request, source: 600_000)
  expect found.summary() == [
    "1322.676 Hz: 1.96k 47n, 4.87k 22n, 2.49k 39n",
    "1447.617 Hz, Q 0.69105: 1.15k 4.75k 82n 27n",
  ]

  expect found.stages[0] is :first_order(_, pairs)
    and pairs[0].frequency_hz.to_fixed(3) == "1322.764"
  expect found.stages[1] == filter_from("e96", request).stages[1]
  found.expect_figures(["2000 Hz: -12.011, -12.000"], 998.84, 2, "0.008")
}

test "a fifth-order Chebyshev high-pass" {
  found = filter_from("e24", chebyshev_high_pass)
  expect found.summary() == [
    "3454.311 Hz: 5.6k 8.2n, 8.2k 5.6n, 56k 820p",
    "1526.232 Hz, Q 1.39879: 3.6k 62k 18n 2.7n",
    "1005.894 Hz, Q 5.55644: 6.8k 910k 2.7n 1.5n",
  ]

  found.expect_figures(["2000 Hz: -0.298, -0.272", "500 Hz: -45.346, -45.306"], 967.96, 2, "0.091")
}

test "a stage that nothing meets keeps its place and its targets" {
  found = filter_from("e24", FilterRequest { ..chebyshev_high_pass, max_spread: 100.0 })
  expect found.summary() == [
    "3454.311 Hz: 5.6k 8.2n, 8.2k 5.6n, 56k 820p",
    "1526.232 Hz, Q 1.39879: 3.6k 62k 18n 2.7n",
    "1005.894 Hz, Q 5.55644: none",
  ]

  expect found.stages[2].least_spread().to_fixed(3) == "123.496"
  expect found.figures is none
}

test "the stages after one that nothing meets are still searched, though there are no figures" {
  // No resistor and capacitor are within 0.2% of the first stage's target.
  request = FilterRequest { ..chebyshev_high_pass, order: 3, tolerance: 0.002 }
  found = filter_from("e24", request)
  expect found.stages[0] is :first_order(_, pairs) and pairs.is_empty()
  expect found.stages[1] is :second_order(_, _, _, designs) and not designs.is_empty()
  expect found.figures is none
}

test "an eighth-order Chebyshev low-pass" {
  request = FilterRequest {
    ..butterworth,
    family: :chebyshev(0.5),
    order: 8,
    cutoff_hz: 20_000.0,
    tolerance: 0.02,
    max_spread: 1_000.0,
    gains_at_hz: [20_000.0],
  }

  found = filter_from("e24", request)
  expect found.summary() == [
    "5934.723 Hz, Q 0.67657: 1.1k 1.1k 33n 18n",
    "11977.485 Hz, Q 1.61068: 5.6k 12k 5.6n 470p",
    "17220.149 Hz, Q 3.46567: 1k 4.7k 39n 470p",
    "20118.965 Hz, Q 11.53079: 1.3k 1.8k 120n 220p",
  ]

  found.expect_figures(["20000 Hz: -0.393, 0.000"], 20_567.2, 1, "0.775")
}

test "a least spread that's a round number comes out as one" {
  (order, spread) = each((2, 2.0), (3, 4.0))
  expect filter_from("e24", FilterRequest { ..butterworth, order }).stages[order - 2].least_spread()
    == spread
}

test "spread and sensitivity don't limit a first-order stage" {
  request = FilterRequest {
    ..chebyshev_high_pass,
    max_spread: 1.0,
    max_sensitivity: 0.0,
    max_gain_sensitivity: 0.0,
  }

  found = filter_from("e24", request)
  expect found.summary() == [
    "3454.311 Hz: 5.6k 8.2n, 8.2k 5.6n, 56k 820p",
    "1526.232 Hz, Q 1.39879: none",
    "1005.894 Hz, Q 5.55644: none",
  ]
}

test "a canceled search fails, and doesn't pass off its stages as ones that nothing meets" {
  request = FilterRequest { ..butterworth, order: each(1, 2, 5) }
  _ = tasks.within(1s, () => {
    _ = tasks.sleep(2s)
    expect filter_from("e24", request) fails Canceled {}
  })
}

type FewValues = List<Value> where 1 <= it.size <= 3

test "any parts give figures that are numbers, however far they are from the targets" (
  rs: FewValues,
  cs: FewValues,
  any_request: FilterRequest,
  any_source: Source,
) {
  request = FilterRequest {
    ..any_request,
    tolerance: F64.max_value(),
    max_spread: F64.infinity(),
    max_sensitivity: 0.5,
    max_gain_sensitivity: none,
  }

  source = if request.response is :low_pass { each(0, any_source) } else { 0 }
  setup = Setup { response: request.response, source }
  found = best_filter(series.in_order(rs), series.in_order(cs), request, setup)
  figures = found.figures else panic("any parts will do")
  expect figures.half_power_hz > 0.0 and figures.half_power_hz.is_finite()
  expect figures.deviation_db.is_finite()
  expect figures.gains.map(gain => gain.frequency_hz) == request.gains_at_hz
  for gain in figures.gains {
    expect gain.gain_db.is_finite() and gain.ideal_db.is_finite()
    if request.multiple(gain.frequency_hz) <= 1.0 {
      expect (gain.gain_db - gain.ideal_db).abs() <= figures.deviation_db + 0.001
    }
  }
}
