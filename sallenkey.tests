import system { FakeDisk }

fn disk_with_tables() -> FakeDisk {
  var disk = FakeDisk.new()
  disk.write_file("r.txt", "10k 1k 4.7k 2.2k\n")
  disk.write_file("more-r.txt", "1000 3.3k\n")
  disk.write_file("c.txt", "1n 2.2n 4.7n\n10n\n")
  disk.write_file("empty.txt", "")
  disk.write_file("latin-1.txt", ['1', 0xb5])
  disk
}

with Fs, Disk, FileInfo, FileControl = disk_with_tables()

test "tables are merged in order, with no repeats" {
  catalog = Catalog.load(["r.txt", "more-r.txt"], ["c.txt", "c.txt"])
  expect catalog.resistors_milliohms() == [1_000_000, 2_200_000, 3_300_000, 4_700_000, 10_000_000]
  expect catalog.capacitors_femtofarads() == [1_000_000, 2_200_000, 4_700_000, 10_000_000]
}

test "each kind of component needs a table" {
  expect Catalog.load([], ["c.txt"]) fails :no_tables(:resistor)
  expect Catalog.load(["r.txt"], []) fails :no_tables(:capacitor)
}

test "one bad file fails the whole load, and is named" {
  expect Catalog.load(["r.txt", "gone.txt"], ["c.txt"]) fails :unreadable("gone.txt", :missing)
  expect Catalog.load(["r.txt"], ["latin-1.txt"]) fails :unreadable("latin-1.txt", :not_utf8)
  expect Catalog.load(["r.txt"], ["c.txt", "empty.txt"]) fails :malformed("empty.txt", :no_values)
}

test "tables that are passed the wrong way round are refused" {
  expect Catalog.load(["c.txt"], ["r.txt"]) fails :malformed(
    "c.txt",
    :bad_value(1, "1n", :resistor),
  )
}

test "a failing disk never gives part of a catalog" {
  simulate(() => {
    catalog = Catalog.load(["r.txt", "more-r.txt"], ["c.txt"]) catch e {
      expect e is :unreadable(_, _)
      return
    }

    expect catalog.resistors.size == 5 and catalog.capacitors.size == 4
  })
}

test "a search draws on every table that was loaded" {
  request = Request {
    cutoff_hz: 18_680.0,
    q: 0.9,
    tolerance: 0.02,
    max_spread: 5.0,
    max_sensitivity: 0.5,
  }

  found = Catalog.load(["r.txt", "more-r.txt"], ["c.txt"]).search(request)
  expect found.map(design => (design.parts.r1_milliohms, design.parts.r2_milliohms))
    == [(1_000_000, 3_300_000)]
  expect Catalog.load(["r.txt"], ["c.txt"]).search(request).is_empty()
}
