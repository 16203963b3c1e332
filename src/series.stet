// Reads the text of a series table, which lists the values that can be bought.

import decimal

// A whole number of milliohms or femtofarads. Whole numbers keep a ratio such as 22n to 2.2n at
// exactly 10. The range ends at 1 TΩ or 1 F, below which every value converts to a float exactly.
pub type Value = Int where 1 <= it <= 1_000_000_000_000_000

// Values in ascending order, with no repeats.
pub type Series = List<Value> where every i in 1..it.size { it[i - 1] < it[i] }

// A series only says that each value is below the next. This gives that for any two.
pub proof fn all_ascend(values: Series) {
  claim every j in 0..values.size {
    every i in 0..j { values[i] < values[j] }
  }
}

// Whether a value comes before this position in a series. All of them come before its end.
pub spec fn is_before(value: Value, values: [Value], at: Int) -> Bool {
  at >= values.size or (at >= 0 and value < values[at])
}

pub fn in_order(take values: List<Value>) -> Series {
  claim every value: Value { result.has(value) == (old values).has(value) }

  values.sort()
  values.dedup()
  values
}

// `places` is how many decimal places of an ohm or a farad a Value counts.
pub table Component | places: Int | description: Str {
  resistor          | 3           | "a resistance in whole milliohms, from 1m to 1000G"
  capacitor         | 15          | "a capacitance in whole femtofarads, from 0.001p to 1"
}

// What's wrong with a table's text.
pub type Flaw =
  // A word isn't a value of the table's kind of component. Lines count from 1.
  | bad_value(line: Int, word: Text, component: Component)
  // The table lists nothing.
  | no_values

pub Flaw is Shown {
  fn text(self) -> Text {
    match self {
      :bad_value(line, word, component) => "line {line}: \"{word}\" isn't {component.description}"
      :no_values => "it lists no values"
    }
  }
}

// Micro has three spellings: u, the micro sign and the Greek letter.
const prefixes: List<(Text, Int)> = [
  ("p", -12),
  ("n", -9),
  ("u", -6),
  ("\u{b5}", -6),
  ("\u{3bc}", -6),
  ("m", -3),
  ("k", 3),
  ("K", 3),
  ("M", 6),
  ("G", 9),
]

// Splits a word such as 4.7k into its number, and the power of ten that its prefix stands for.
fn split_prefix(word: Str) -> (Str, Int) {
  for (prefix, power) in prefixes {
    if word.strip_suffix(prefix) is some(number) { return (number, power) }
  }

  (word, 0)
}

// Whether a word is just digits, a capital E and digits. Some parts lists write 4.7 ohms as 4E7,
// and nothing in the word says whether it's that or 40 MΩ.
fn may_use_e_as_point(word: Str) -> Bool {
  (before, after) = word.cut('E')
  is_digits(before) and after is some(rest) and is_digits(rest)
}

fn is_digits(text: Str) -> Bool {
  not text.is_empty() and text.bytes.all(byte => byte.is_digit())
}

// A value is never rounded, since the result would be a part that the table doesn't list.
fn parse_value(word: Str, component: Component) -> Value? {
  if component is :resistor and may_use_e_as_point(word) { return none }

  (number, power) = split_prefix(word)
  written = try decimal.split(number)
  if written.is_negative { return none }

  (digits, exponent) = written.significant()
  Value.of(try decimal.from_digits(try digits.to_int(), exponent + power, component.places))
}

// A line ends at LF, at CR LF or at a CR alone.
spec fn lines_of(text: Str) -> List<List<u8>> {
  text.replace("\r\n", "\n").replace("\r", "\n").lines()
}

// The words of a line that come before any comment.
spec fn words_of(line: [u8]) -> List<List<u8>> { line.cut('#').0.word_list() }

// Every word of a real text passes this test, which lets a claim hand it to `parse_value`.
spec fn value_of(word: [u8], component: Component) -> Value? {
  if word.size <= Size.max_items() and is_utf8(word) { parse_value(word, component) } else { none }
}

spec fn line_lists(line: [u8], component: Component, value: Value) -> Bool {
  any word in words_of(line) { value_of(word, component) == value }
}

spec fn has_only_values(line: [u8], component: Component) -> Bool {
  every word in words_of(line) { value_of(word, component) is not none }
}

// Whether one of the table's words is this value.
pub spec fn lists(text: Str, component: Component, value: Value) -> Bool {
  any line in lines_of(text) { line_lists(line, component, value) }
}

// Whether the text has at least one word, and all of its words are values.
pub spec fn is_table(text: Str, component: Component) -> Bool {
  (any line in lines_of(text) { words_of(line).size > 0 })
    and every line in lines_of(text) { has_only_values(line, component) }
}

// Returns the values in the order that they're written. White space separates them, and # begins a
// comment. A comma is refused, because 4,7k could mean one value or two.
pub fn parse(text: Str, component: Component) -> List<Value> fails Flaw {
  claim succeeds == is_table(text, component)
  claim if succeeds {
    every value: Value { result.has(value) == lists(text, component, value) }
  }

  var values = List<Value>()
  with_line_feeds = text.replace("\r\n", "\n").replace("\r", "\n")
  lines = with_line_feeds.lines()
  for index, line in lines {
    invariant every i in 0..index { has_only_values(lines[i], component) }
    invariant values.is_empty() == every i in 0..index { words_of(lines[i]).size == 0 }
    invariant every value: Value {
      values.has(value) == any i in 0..index { line_lists(lines[i], component, value) }
    }

    values.append(parse_line(line, index + 1, component))
  }

  if values.is_empty() { fail :no_values }
  values
}

fn parse_line(line: Str, number: Int, component: Component) -> List<Value> fails Flaw {
  spec words = words_of(line)

  claim succeeds == has_only_values(line, component)
  claim if succeeds { result.size == words.size }
  claim if succeeds {
    every value: Value { result.has(value) == line_lists(line, component, value) }
  }

  var values = List<Value>()
  (content, _) = line.cut('#')
  for word in content.words() {
    invariant values.size <= words.size and _rest.remaining() == words[values.size..]
    invariant every i in 0..values.size { value_of(words[i], component) == values[i] }

    values.push(parse_value(word, component) else fail :bad_value(number, word, component))
  }

  values
}
