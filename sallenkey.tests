import system { FakeDisk }

import ./src/circuit { Parts, Sensitivities }

const supplied = embed "tables/"

fn disk_with_tables() -> FakeDisk {
  var disk = FakeDisk.new()
  disk.write_file("r.txt", "10k 1k 4.7k 2.2k\n")
  disk.write_file("more-r.txt", "1000 3.3k\n")
  disk.write_file("c.txt", "1n 2.2n 4.7n\n10n\n")
  disk.write_file("empty.txt", "")
  disk.write_file("latin-1.txt", ['1', 0xb5])
  for (name, bytes) in supplied { disk.write_file(name, bytes) }
  disk
}

with Fs, Disk, FileInfo, FileControl = disk_with_tables()

test "tables are merged in order, with no repeats" {
  catalog = Catalog.load(["r.txt", "more-r.txt"], ["c.txt", "c.txt"])
  expect catalog.resistors_milliohms() == [1_000_000, 2_200_000, 3_300_000, 4_700_000, 10_000_000]
  expect catalog.capacitors_femtofarads() == [1_000_000, 2_200_000, 4_700_000, 10_000_000]
}

test "each kind of component needs a table" {
  expect Catalog.load([], ["c.txt"]) fails :no_tables(:resistor)
  expect Catalog.load(["r.txt"], []) fails :no_tables(:capacitor)
}

test "one bad file fails the whole load, and is named" {
  expect Catalog.load(["r.txt", "gone.txt"], ["c.txt"]) fails :unreadable("gone.txt", :missing)
  expect Catalog.load(["r.txt"], ["latin-1.txt"]) fails :unreadable("latin-1.txt", :not_utf8)
  expect Catalog.load(["r.txt"], ["c.txt", "empty.txt"]) fails :malformed("empty.txt", :no_values)
}

test "tables that are passed the wrong way round are refused" {
  expect Catalog.load(["c.txt"], ["r.txt"]) fails :malformed(
    "c.txt",
    :bad_value(1, "1n", :resistor),
  )
}

test "a resistor such as 4E7, which may mean 4.7 ohms, is refused with its file and line" {
  word = each("4E7", "1E3")
  Disk.write_file("parts-list.txt", "10k\n{word}\n")
  expect Catalog.load(["parts-list.txt"], ["c.txt"]) fails :malformed(
    "parts-list.txt",
    :bad_value(2, word, :resistor),
  )
}

test "other exponents are read, and so is a capacitor's capital E" {
  Disk.write_file("e-r.txt", "4e7 4.7E3 1.00E+03 1E+4 47E-1 # 4E7")
  Disk.write_file("e-c.txt", "1E-9 1E0")
  catalog = Catalog.load(["e-r.txt"], ["e-c.txt"])
  expect catalog.resistors_milliohms() == [4_700, 1_000_000, 4_700_000, 10_000_000, 40_000_000_000]
  expect catalog.capacitors_femtofarads() == [1_000_000, 1_000_000_000_000_000]
}

test "a failing disk never gives part of a catalog" {
  simulate(() => {
    catalog = Catalog.load(["r.txt", "more-r.txt"], ["c.txt"]) catch e {
      expect e is :unreadable(_, _)
      return
    }

    expect catalog.resistors.size == 5 and catalog.capacitors.size == 4
  })
}

test "a search draws on every table that was loaded" {
  request = Request {
    cutoff_hz: 18_680.0,
    q: 0.9,
    tolerance: 0.02,
    max_spread: 5.0,
    max_sensitivity: 0.5,
  }

  found = Catalog.load(["r.txt", "more-r.txt"], ["c.txt"]).search(request)
  expect found.map(design => (design.parts.r1_milliohms, design.parts.r2_milliohms))
    == [(1_000_000, 3_300_000)]
  expect Catalog.load(["r.txt"], ["c.txt"]).search(request).is_empty()
}

fn with_e12(resistors: Str) -> Catalog {
  Catalog.load(["resistors-{resistors}.txt"], ["capacitors-e12.txt"])
}

// Reads values as a table would have them.
fn parse_ohms(words: Str) -> List<Value> { series.parse(words, :resistor) }

fn parse_farads(words: Str) -> List<Value> { series.parse(words, :capacitor) }

fn parse_parts(resistors: Str, capacitors: Str) -> Parts {
  (rs, cs) = (parse_ohms(resistors), parse_farads(capacitors))
  Parts { r1_milliohms: rs[0], r2_milliohms: rs[1], c1_femtofarads: cs[0], c2_femtofarads: cs[1] }
}

test "a high-pass stage has its own Q and sensitivities, and may be just at the gain limit" {
  catalog = Catalog { resistors: parse_ohms("10k 22k"), capacitors: parse_farads("10n 22n") }
  request = Request {
    cutoff_hz: 723.0,
    q: 0.69,
    tolerance: 0.01,
    max_spread: 10.0,
    max_sensitivity: 0.5,
    max_gain_sensitivity: each<F64?>(none, 0.6875),
    max_results: 3,
  }

  [design] = catalog.search_high_pass(request) else panic("there's just one design")
  expect design.parts == parse_parts("10k 22k", "22n 10n")
  expect design.cutoff_hz.to_fixed(3) == "723.432" and design.q == 0.6875
  expect design.sensitivities
    == Sensitivities { r1: -0.5, r2: 0.5, c1: -0.1875, c2: 0.1875, gain: 0.6875 }
  expect catalog.search_high_pass(Request { ..request, max_gain_sensitivity: 0.68 }).is_empty()
}

const near_1000_hz = Request {
  cutoff_hz: 1_000.0,
  q: 0.7071,
  tolerance: 0.01,
  max_spread: 10.0,
  max_sensitivity: 0.5,
  max_results: 3,
}

test "high-pass designs come best first, and ties by their parts" {
  found = with_e12("e96").search_high_pass(near_1000_hz)
  expect found.map(design => design.parts) == [
    parse_parts("3.01k 18.2k", "68n 6.8n"),
    parse_parts("30.1k 182k", "6.8n 680p"),
    parse_parts("7.5k 15k", "15n 15n"),
  ]

  expect found.map(design => (design.combined_error * 100.0).to_fixed(4))
    == ["0.0297", "0.0297", "0.0361"]
}

const near_2750_hz = Request {
  cutoff_hz: 2_750.0,
  q: 0.74,
  tolerance: 0.005,
  max_spread: 10.0,
  max_sensitivity: 0.5,
  max_results: 3,
}

fn small_catalog() -> Catalog {
  Catalog { resistors: parse_ohms("3.3k 3.9k"), capacitors: parse_farads("10n 22n") }
}

fn expect_only_design(found: [Design], resistors: Str) {
  [design] = found else panic("there's just one design")
  expect design.parts == parse_parts(resistors, "22n 10n")
  expect design.cutoff_hz.to_fixed(2) == "2751.34" and design.q.to_fixed(5) == "0.74162"
  expect design.sensitivities.gain == 1.1
}

test "a source adds to R1 in the figures, and the parts are still the ones to buy" {
  catalog = small_catalog()
  request = Request { ..near_2750_hz, max_gain_sensitivity: each<F64?>(none, 1.1) }
  expect_only_design(catalog.search_with_source(request, :low_pass, 600_000), "3.3k 3.9k")

  stricter = Request { ..request, max_gain_sensitivity: 1.09 }
  expect catalog.search_with_source(stricter, :low_pass, 600_000).is_empty()
}

test "a source of 0 is the same as none" {
  expect_only_design(small_catalog().search_with_source(near_2750_hz, :low_pass, 0), "3.9k 3.9k")
  expect_only_design(small_catalog().search(near_2750_hz), "3.9k 3.9k")
}

test "designs for a source come best first" {
  request = Request { ..near_1000_hz, max_gain_sensitivity: 0.9 }
  found = with_e12("e24").search_with_source(request, :low_pass, 600_000)
  expect found.map(design => design.parts) == [
    parse_parts("1.2k 3k", "100n 47n"),
    parse_parts("2.4k 12k", "47n 15n"),
    parse_parts("180k 300k", "1n 470p"),
  ]

  expect found[0].cutoff_hz.to_fixed(2) == "999.02" and found[0].q.to_fixed(5) == "0.70617"
  expect found.map(design => (design.combined_error * 100.0).to_fixed(4))
    == ["0.2301", "0.2322", "0.3547"]
}

// From 600 ohms, 1.2k with 3k and 2.4k with 1.8k both put 1.8k and 3k in the equations.
test "with a source R1 may be the larger, whether or not other parts give the same cutoff and Q" {
  request = Request { ..near_1000_hz, tolerance: 0.005 }
  two = Catalog { resistors: parse_ohms("1.8k 2.4k"), capacitors: parse_farads("47n 100n") }
  expect two.search_with_source(request, :low_pass, 600_000).map(design => design.parts)
    == [parse_parts("2.4k 1.8k", "100n 47n")]

  four = Catalog { ..two, resistors: parse_ohms("1.2k 1.8k 2.4k 3k") }
  expect four.search_with_source(request, :low_pass, 600_000).map(design => design.parts)
    == [parse_parts("1.2k 3k", "100n 47n"), parse_parts("2.4k 1.8k", "100n 47n")]
}
