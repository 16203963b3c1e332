test parse_value {
  "470", :resistor            => 470_000
  "4.7k", :resistor           => 4_700_000
  "4.7K", :resistor           => 4_700_000
  "4.7e3", :resistor          => 4_700_000
  "1m", :resistor             => 1
  "1M", :resistor             => 1_000_000_000
  "1000G", :resistor          => 1_000_000_000_000_000
  "1000000000000p", :resistor => 1_000
  "0.001p", :capacitor        => 1
  "2.2n", :capacitor          => 2_200_000
  "2.2e-9", :capacitor        => 2_200_000
  "1u", :capacitor            => 1_000_000_000
  "1\u{b5}", :capacitor       => 1_000_000_000
  "1\u{3bc}", :capacitor      => 1_000_000_000
  "1", :capacitor             => 1_000_000_000_000_000
  "0.000000001G", :capacitor  => 1_000_000_000_000_000
}

test "a word that isn't a value in range is refused, and never rounded" {
  word = each("0", "-1k", "k", "4k7", "4,7k", "1kk", "inf", "nan", "1001G", "1.5m", "1n", "1e999")
  expect parse_value(word, :resistor) is none
  expect parse_value(each("0p", "0.0015p", "1.1", "4.7k", "10nF"), :capacitor) is none
}

test "a table may have comments, blank lines, a byte-order mark and Windows line endings" {
  text = "\u{feff}# E3\r\n\r\n1k\t2.2k  4.7k # 6.8k is sold out\r\n10"
  expect parse(text, :resistor) == [1_000_000, 2_200_000, 4_700_000, 10_000]
}

test "a bad value is reported with its line" {
  expect parse("1n\n\n2.2n 4,7n", :capacitor) fails :bad_value(3, "4,7n", :capacitor)
  expect "{Flaw.bad_value(3, "1n", :resistor)}"
    == `line 3: "1n" isn't a resistance in whole milliohms, from 1m to 1000G`
}

test "a table with no values is refused" {
  expect parse(each("", " \n", "# 1k"), :resistor) fails :no_values
}

test "every value reads back exactly" (value: Value) {
  expect parse("{decimal.text(value, 6)}k", :resistor) == [value]
  expect parse("{decimal.text(value, 3)}p", :capacitor) == [value]
}
