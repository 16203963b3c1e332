// Reads the text of a series table, which lists the values that can be bought.

import decimal

// A whole number of milliohms or femtofarads. Whole numbers keep a ratio such as 22n to 2.2n at
// exactly 10. The range ends at 1 TΩ or 1 F, below which every value converts to a float exactly.
pub type Value = Int where 1 <= it <= 1_000_000_000_000_000

// Values in ascending order, with no repeats.
pub type Series = List<Value> where every i in 1..it.size { it[i - 1] < it[i] }

pub fn in_order(take values: List<Value>) -> Series {
  claim every value: Value { result.has(value) == (old values).has(value) }

  values.sort()
  values.dedup()
  values
}

// `places` is how many decimal places of an ohm or a farad a Value counts.
pub table Component | places: Int | description: Str {
  resistor          | 3           | "a resistance in whole milliohms, from 1m to 1000G"
  capacitor         | 15          | "a capacitance in whole femtofarads, from 0.001p to 1"
}

// What's wrong with a table's text.
pub type Flaw =
  // A word isn't a value of the table's kind of component. Lines count from 1.
  | bad_value(line: Int, word: Text, component: Component)
  // The table lists nothing.
  | no_values

pub Flaw is Shown {
  fn text(self) -> Text {
    match self {
      :bad_value(line, word, component) => "line {line}: \"{word}\" isn't {component.description}"
      :no_values => "it lists no values"
    }
  }
}

// Micro has three spellings: u, the micro sign and the Greek letter.
const prefixes: List<(Text, Int)> = [
  ("p", -12),
  ("n", -9),
  ("u", -6),
  ("\u{b5}", -6),
  ("\u{3bc}", -6),
  ("m", -3),
  ("k", 3),
  ("K", 3),
  ("M", 6),
  ("G", 9),
]

// Splits a word such as 4.7k into its number, and the power of ten that its prefix stands for.
fn split_prefix(word: Str) -> (Str, Int) {
  for (prefix, power) in prefixes {
    if word.strip_suffix(prefix) is some(number) { return (number, power) }
  }

  (word, 0)
}

// A value is never rounded, since the result would be a part that the table doesn't list.
fn parse_value(word: Str, component: Component) -> Value? {
  (number, power) = split_prefix(word)
  written = try decimal.split(number)
  if written.is_negative { return none }

  (digits, exponent) = written.significant()
  Value.of(try decimal.from_digits(try digits.to_int(), exponent + power, component.places))
}

// Returns the values in the order that they're written. White space separates them, and # begins a
// comment. A comma is refused, because 4,7k could mean one value or two.
pub fn parse(text: Str, component: Component) -> List<Value> fails Flaw {
  var values = List<Value>()
  for index, line in text.lines() {
    (content, _) = line.cut('#')
    for word in content.words() {
      value = parse_value(word, component) else fail :bad_value(index + 1, word, component)
      values.push(value)
    }
  }

  if values.is_empty() { fail :no_values }
  values
}
