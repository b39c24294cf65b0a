// Rounds numbers as they're written, digit by digit, so that no length of number loses precision.

// Rounds an unsigned number such as "3.14159", with halves going up, and drops the zeros at the end
// of its fraction. Whole numbers are left alone, and so are dates and versions such as "1.2.30".
pub fn round(number: Str, places: Size) -> Text {
  (whole, some(fraction)) = number.cut('.') else return number
  if fraction.has('.') { return number }

  kept = fraction.first_bytes(places)
  goes_up = fraction.get(places) is some('5'..='9')
  digits = if goes_up { add_one("{whole}{kept}") } else { "{whole}{kept}" }
  point = digits.size - kept.size
  decimals = digits[point..].trim_end_chars(ascii_set("0"))
  if decimals.is_empty() { digits[..point] } else { "{digits[..point]}.{decimals}" }
}

fn add_one(digits: Str) -> Text {
  front = digits.trim_end_chars(ascii_set("9"))
  zeros = "0".repeat(digits.size - front.size)
  last = front.bytes.last() else return "1{zeros}"
  "{front[..front.size - 1]}{Char(last + 1)}{zeros}"
}
