import tasks

import ./circuit { Parts }

const tables = embed "../tables/"

fn supplied(name: Str, component: series.Component) -> Series {
  (_, bytes) = tables.first_where(file => file.0 == name) else panic("{name} is missing")
  series.in_order(series.parse(bytes.utf8() else panic("{name} isn't text"), component))
}

// Searches one of the supplied resistor tables, with E12 capacitors.
fn filter_from(resistors: Str, request: FilterRequest) -> Filter {
  best_filter(
    supplied("resistors-{resistors}.txt", :resistor),
    supplied("capacitors-e12.txt", :capacitor),
    request,
  )
}

// Writes a value such as 4.7k. Each prefix is 1,000 times the one before it.
fn with_prefix(value: Value, prefixes: [Str]) -> Text {
  step = ("{value}".size - 1) / 3
  "{F64(value) / F64(Int(1_000).pow(step))}{prefixes[step]}"
}

fn ohms(value: Value) -> Text { with_prefix(value, ["m", "", "k", "M"]) }

fn farads(value: Value) -> Text { with_prefix(value, ["f", "p", "n", "u"]) }

fn Parts.summary(self) -> Text {
  "{ohms(@r1_milliohms)} {ohms(@r2_milliohms)} {farads(@c1_femtofarads)} {farads(@c2_femtofarads)}"
}

// Returns the targets, and then all of the pairs or the first design.
fn Stage.summary(self) -> Text {
  match self {
    :first_order(hz, pairs) => {
      listed = pairs.map(pair => "{ohms(pair.r_milliohms)} {farads(pair.c_femtofarads)}")
      "{hz.to_fixed(3)} Hz: {listed.join(", ")}"
    }
    :second_order(hz, q, _, designs) => {
      first = designs.first().map(design => design.parts.summary()) else "none"
      "{hz.to_fixed(3)} Hz, Q {q.to_fixed(5)}: {first}"
    }
  }
}

fn Filter.summary(self) -> List<Text> { @stages.map(stage => stage.summary()) }

fn Stage.least_spread(self) -> F64 {
  :second_order(_, _, spread, _) = self else panic("a first-order stage has no spread")
  spread
}

const butterworth = FilterRequest {
  response: :low_pass,
  family: :butterworth,
  order: 4,
  cutoff_hz: 1_000.0,
  tolerance: 0.01,
  max_spread: 10.0,
  max_sensitivity: 0.5,
  max_results: 3,
}

const chebyshev_high_pass = FilterRequest {
  ..butterworth,
  response: :high_pass,
  family: :chebyshev(1.0),
  order: 5,
  tolerance: 0.02,
  max_spread: 150.0,
}

test "a fourth-order Butterworth low-pass" {
  found = filter_from("e96", butterworth)
  expect found.summary() == [
    "1000.000 Hz, Q 0.54120: 6.81k 36.5k 15n 6.8n",
    "1000.000 Hz, Q 1.30656: 2.74k 2.8k 150n 22n",
  ]

  expect found.stages.map(stage => stage.least_spread().to_fixed(3)) == ["1.172", "6.828"]
}

test "a third-order Bessel low-pass" {
  found = filter_from("e96", FilterRequest { ..butterworth, family: :bessel, order: 3 })
  expect found.summary() == [
    "1322.676 Hz: 2.15k 56n, 21.5k 5.6n, 215k 560p",
    "1447.617 Hz, Q 0.69105: 1.15k 4.75k 82n 27n",
  ]
}

test "a fifth-order Chebyshev high-pass" {
  found = filter_from("e24", chebyshev_high_pass)
  expect found.summary() == [
    "3454.311 Hz: 5.6k 8.2n, 8.2k 5.6n, 56k 820p",
    "1526.232 Hz, Q 1.39879: 3.6k 62k 18n 2.7n",
    "1005.894 Hz, Q 5.55644: 6.8k 910k 2.7n 1.5n",
  ]
}

test "a stage that nothing meets keeps its place and its targets" {
  found = filter_from("e24", FilterRequest { ..chebyshev_high_pass, max_spread: 100.0 })
  expect found.summary() == [
    "3454.311 Hz: 5.6k 8.2n, 8.2k 5.6n, 56k 820p",
    "1526.232 Hz, Q 1.39879: 3.6k 62k 18n 2.7n",
    "1005.894 Hz, Q 5.55644: none",
  ]

  expect found.stages[2].least_spread().to_fixed(3) == "123.496"
}

test "an eighth-order Chebyshev low-pass" {
  request = FilterRequest {
    ..butterworth,
    family: :chebyshev(0.5),
    order: 8,
    cutoff_hz: 20_000.0,
    tolerance: 0.02,
    max_spread: 1_000.0,
  }

  found = filter_from("e24", request)
  expect found.summary() == [
    "5934.723 Hz, Q 0.67657: 1.1k 1.1k 33n 18n",
    "11977.485 Hz, Q 1.61068: 5.6k 12k 5.6n 470p",
    "17220.149 Hz, Q 3.46567: 1k 4.7k 39n 470p",
    "20118.965 Hz, Q 11.53079: 1.3k 1.8k 120n 220p",
  ]
}

test "a least spread that's a round number comes out as one" {
  (order, spread) = each((2, 2.0), (3, 4.0))
  expect filter_from("e24", FilterRequest { ..butterworth, order }).stages[order - 2].least_spread()
    == spread
}

test "spread and sensitivity don't limit a first-order stage" {
  request = FilterRequest {
    ..chebyshev_high_pass,
    max_spread: 1.0,
    max_sensitivity: 0.0,
    max_gain_sensitivity: 0.0,
  }

  found = filter_from("e24", request)
  expect found.summary() == [
    "3454.311 Hz: 5.6k 8.2n, 8.2k 5.6n, 56k 820p",
    "1526.232 Hz, Q 1.39879: none",
    "1005.894 Hz, Q 5.55644: none",
  ]
}

test "a canceled search fails, and doesn't pass off its stages as ones that nothing meets" {
  request = FilterRequest { ..butterworth, order: each(1, 2, 5) }
  _ = tasks.within(1s, () => {
    _ = tasks.sleep(2s)
    expect filter_from("e24", request) fails Canceled {}
  })
}
