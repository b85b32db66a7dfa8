// Numbers as the files, the operations and the queries spell them: digits, with no leading zero.

const digits = ascii_set("0123456789")

// Says whether the text has that form, however large the number is.
pub fn is_decimal(text: Str) -> Bool {
  text.size > 0 and text.skip(0, digits) == text.size and (text == "0" or text[0] != '0')
}

pub fn is_positive(text: Str) -> Bool { is_decimal(text) and text != "0" }

// Returns none for any other form, and for a number above 2^63-1.
pub fn parse(text: Str) -> Int? {
  if is_decimal(text) { text.parse_digits(10) } else { none }
}

pub fn parse_positive(text: Str) -> Int? {
  if is_positive(text) { text.parse_digits(10) } else { none }
}

test parse {
  "0"                   => 0
  "1000"                => 1000
  "9223372036854775807" => Int.max_value()
  "9223372036854775808" => none
  "01"                  => none
  "+1"                  => none
  ""                    => none
}

expect parse_positive("0") is none and parse_positive("7") == 7
expect is_positive("99999999999999999999")
