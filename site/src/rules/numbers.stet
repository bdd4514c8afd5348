// Numbers as people type them.
import unicode

// Reads a number from 0 that has at most this many decimals, and counts it in units of the last.
// So "2.5" with two places is 250.
pub fn read(typed: Str, places: Size = 0) -> Int? {
  text = with_plain_digits(unicode.trim(typed))
  (whole, decimals) = cut_at_decimal_mark(text.strip_prefix("+") else text)
  if decimals.size > places or whole.is_empty() and decimals.is_empty() { return none }

  if whole.has(',') and read_digits(whole) is none { return none }
  "{whole.replace(",", "")}{decimals.pad_end(places, '0')}".parse_digits(10)
}

// Reads only the digits 0 to 9, with or without commas for the thousands.
pub fn read_digits(text: Str) -> Int? {
  number = try text.replace(",", "").parse_digits(10)
  if text.has(',') and text != number.with_commas() { none } else { number }
}

fn with_plain_digits(typed: Str) -> Text {
  var text = ""
  for symbol in typed.chars {
    text.add(if unicode.digit_value(symbol) is some(digit) { "{digit}" } else { "{symbol}" })
  }

  text
}

// Some keypads only offer a comma. It can't mark thousands if fewer than three digits follow it.
fn cut_at_decimal_mark(text: Str) -> (Str, Str) {
  if text.cut(',') is (whole, some(decimals)) and decimals.size < 3 { return (whole, decimals) }
  (before, after) = text.cut('.')
  (before, after else "")
}
