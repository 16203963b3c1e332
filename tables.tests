// Checks the tables that come with the library against IEC 60063.

import ./src/series { Value }

const supplied = embed "tables/"

// A decade of E24, in hundredths. Eight of these aren't what the formula gives, so they're listed.
const e24: List<Int> = [
  100, 110, 120, 130, 150, 160, 180, 200, 220, 240, 270, 300,
  330, 360, 390, 430, 470, 510, 560, 620, 680, 750, 820, 910,
]

// E12 is every second value of E24, and E6 every fourth.
fn part_of_e24(count: Size) -> List<Int> { List.filled_by(count, i => e24[i * 24 / count]) }

// E96 divides a decade into equal ratios, and rounds each value to three digits.
fn e96() -> List<Int> {
  List.filled_by(96, i => Int((100.0 * F64(10).pow(F64(i) / 96.0)).round()))
}

// Repeats a decade from `lowest` up to `highest`, which are both powers of ten.
fn spanning(decade: [Int], lowest: Value, highest: Value) -> List<Value> {
  var values = List<Value>(), start = lowest
  while start < highest {
    for hundredths in decade { values.push(start * hundredths / 100) }
    start *= 10
  }

  values + [highest]
}

fn text_of(name: Str) -> Text {
  (_, bytes) = supplied.first_where(file => file.0 == name) else panic("{name} is missing")
  bytes.utf8() else panic("{name} isn't text")
}

test "the resistor tables are E24 and E96, from 1k to 1M" {
  (name, decade) = each(("resistors-e24.txt", e24), ("resistors-e96.txt", e96()))
  expect series.parse(text_of(name), :resistor) == spanning(decade, 1_000_000, 1_000_000_000)
}

test "the capacitor tables are E6 and E12, from 100p to 1u" {
  (name, count) = each(("capacitors-e6.txt", 6), ("capacitors-e12.txt", 12))
  expect series.parse(text_of(name), :capacitor)
    == spanning(part_of_e24(count), 100_000, 1_000_000_000)
}

test "no table is supplied that isn't checked here" { expect supplied.size == 4 }
