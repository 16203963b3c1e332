test parse_value {
  "470", :resistor            => 470_000
  "4.7k", :resistor           => 4_700_000
  "4.7K", :resistor           => 4_700_000
  "4.7e3", :resistor          => 4_700_000
  "1m", :resistor             => 1
  "1M", :resistor             => 1_000_000_000
  "1000G", :resistor          => 1_000_000_000_000_000
  "1000000000000p", :resistor => 1_000
  "0.001p", :capacitor        => 1
  "2.2n", :capacitor          => 2_200_000
  "2.2e-9", :capacitor        => 2_200_000
  "1u", :capacitor            => 1_000_000_000
  "1\u{b5}", :capacitor       => 1_000_000_000
  "1\u{3bc}", :capacitor      => 1_000_000_000
  "1", :capacitor             => 1_000_000_000_000_000
  "0.000000001G", :capacitor  => 1_000_000_000_000_000
}

test "a word that isn't a value in range is refused, and never rounded" {
  word = each("0", "-1k", "k", "4k7", "4,7k", "1kk", "inf", "nan", "1001G", "1.5m", "1n", "1e999")
  expect parse_value(word, :resistor) is none
  expect parse_value(each("0p", "0.0015p", "1.1", "4.7k", "10nF"), :capacitor) is none
}

test "a table may have comments, blank lines, a byte-order mark and Windows line endings" {
  text = "\u{feff}# E3\r\n\r\n1k\t2.2k  4.7k # 6.8k is sold out\r\n10"
  expect parse(text, :resistor) == [1_000_000, 2_200_000, 4_700_000, 10_000]
}

test "a comment ends at a CR alone" {
  expect parse("1k # in stock\r2.2k\r4.7k\r", :resistor) == [1_000_000, 2_200_000, 4_700_000]
}

test "a bad value is reported with its line" {
  expect parse("1n\n\n2.2n 4,7n", :capacitor) fails :bad_value(3, "4,7n", :capacitor)
  expect "{Flaw.bad_value(3, "1n", :resistor)}"
    == `line 3: "1n" isn't a resistance in whole milliohms, from 1m to 1000G`
}

table Ending | characters: Str {
  unix       | "\n"
  windows    | "\r\n"
  old_mac    | "\r"
}

// A line of a table, whose comment may name a value that mustn't be loaded.
data Row { values: List<Value>, sold_out: Value?, ending: Ending }

test "a table reads as it looks, however each of its lines ends" (rows: List<Row>) {
  var text = "", listed = List<Value>()
  for row in rows {
    text.add(" ")  // This keeps one line's CR apart from the next one's LF.
    for value in row.values { text.add("{value}m ") }
    if row.sold_out is some(value) { text.add("# {value}m") }
    text.add(row.ending.characters)
    listed.extend(row.values)
  }

  expect parse("{text}1m", :resistor) == listed + [1]

  last_line = rows.size + 1
  expect parse("{text}oops", :resistor) fails :bad_value(last_line, "oops", :resistor)
}

test "a table with no values is refused" {
  expect parse(each("", " \n", "# 1k"), :resistor) fails :no_values
}

test "every value reads back exactly" (value: Value) {
  expect parse("{decimal.text(value, 6)}k", :resistor) == [value]
  expect parse("{decimal.text(value, 3)}p", :capacitor) == [value]
}

type Digits = Int where 0 <= it <= 9_999
type Power = Int where -20 <= it <= 20

// Works out digits × 10^power a step at a time, or gives none if that's not a whole number in
// range.
fn plain_value(digits: Digits, power: Int) -> Value? {
  var units = Int(digits)
  for _ in 0..power { units = try units.checked_mul(10) }
  for _ in power..0 {
    if units % 10 != 0 { return none }
    units /= 10
  }

  Value.of(units)
}

// The claims on a table take this reading of a word as given.
test "a word is read exactly or refused, with any prefix" (digits: Digits, exponent: Power) {
  (component, places) = each((Component.resistor, 3), (Component.capacitor, 15))
  (prefix, power) =
    each(("p", -12), ("n", -9), ("u", -6), ("m", -3), ("", 0), ("k", 3), ("M", 6), ("G", 9))

  number = "{digits / 100}.{(digits % 100).zero_pad(2)}"
  expect parse_value("{number}{prefix}", component) == plain_value(digits, power + places - 2)
  expect parse_value("{digits}e{exponent}{prefix}", component)
    == plain_value(digits, exponent + power + places)
}

type Fraction = Int where 0 <= it <= 12
type Width = Int where 1 <= it <= 25

// Parts lists put a letter in place of the decimal point, as in 4k7, 4R7 and 0E22. No such word
// loads, so none can load as another resistor. Only a small e always means an exponent.
test "no letter between a resistor's digits is guessed at" (
  whole: Digits,
  fraction: Fraction,
  width: Width,
) {
  letter =
    each("ABCDEFGHIJKLMNOPQRSTUVWXYZabcdfghijklmnopqrstuvwxyz\u{b5}\u{3bc}\u{3a9}".char_list())
  word = "{whole.zero_pad(width)}{letter}{fraction.zero_pad(width)}"
  expect parse(word, :resistor) fails :bad_value(1, word, :resistor)
}

test "a capital E is an exponent in any other word" (digits: Digits, exponent: Fraction) {
  (word, power) = each(
    ("{digits}.E{exponent}", Int(exponent)),
    ("{digits}.0E{exponent}", Int(exponent)),
    ("+{digits}E{exponent}", Int(exponent)),
    ("{digits}E+{exponent}", Int(exponent)),
    ("{digits}E-{exponent}", -exponent),
    ("{digits}E{exponent}k", exponent + 3),
    ("{digits}E{exponent}p", exponent - 12),
  )

  expect parse_value(word, :resistor) == plain_value(digits, power + 3)
  expect parse_value(word, :capacitor) == plain_value(digits, power + 15)
  expect parse_value("{digits}E{exponent}", :capacitor) == plain_value(digits, exponent + 15)
}

test "digits and exponents that are too large for an Int don't wrap into range" {
  word = each(
    "18446744073709551617",
    "1.0000000000000000000000001k",
    "1e18446744073709551616",
    "1e-18446744073709551616",
  )

  expect parse_value(word, each(Component.all)) is none
  expect parse_value("4.7{"0".repeat(40)}k", :resistor) == 4_700_000
}
