import ./budget { TooLarge }
import ./helpers { ratio }

fn read_exactly(text: Str) -> Text {
  if parse(text, Budget {}) is some(numeral) { "{numeral.value()}" } else { "not a number" }
}

test read_exactly {
  "0.1"                    => "1/10"
  "-.5"                    => "-1/2"
  "+12."                   => "12"
  "1.25E-3"                => "1/800"
  "1e+20"                  => "100000000000000000000"
  "-0"                     => "0"
  "0.30000000000000000001" => "30000000000000000001/100000000000000000000"
}

test "text that isn't a decimal number is refused" {
  text = each("", ".", "-", "e5", "1e", "1e1.5", "1.2.3", ".-5", "1,5", "1 0", "0x10", "--1", "٣")
  expect read_exactly(text) == "not a number"
}

test "an exponent that would fill the memory is refused" {
  expect read_exactly(each("1e999999999", "1e-99999999999999999999999")) fails TooLarge {}
}

fn printed(top: Int, bottom: Int, digits: Size) -> Text { "{round(ratio(top, bottom), digits)}" }

test printed {
  0, 7, 5               => "0"
  2, 3, 5               => "0.66667"
  -2, 3, 1              => "-0.7"
  1, 2, 17              => "0.5"
  100, 1, 3             => "100"
  1234, 1, 3            => "1.23E+3"
  1234, 100, 3          => "12.3"
  1, 100_000, 3         => "0.00001"
  1, 300_000, 3         => "3.33E-6"
  9996, 10_000, 3       => "1"
  125, 1000, 2          => "0.12"
  135, 1000, 2          => "0.14"
  // Rounding these a digit at a time would give 0.14 and 0.12.
  134_999, 1_000_000, 2 => "0.13"
  125_001, 1_000_000, 2 => "0.13"
}

test "what's printed reads back as the same number" (significand: Int, exponent: i8) {
  numeral = Numeral { significand: Integer.from_int(significand), exponent }
  expect read_exactly("{numeral}") == "{numeral.value()}"
}
