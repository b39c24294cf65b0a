// A line's characters as their cells lie on the screen, from left to right.
fn as_drawn(text: Str, strip: Direction = :right_to_left) -> Text {
  line = text.char_list()
  columns = in_order(line, List.filled_by(line.size, column => column), strip)
  from_the_left = if strip == :right_to_left { columns.reversed() } else { columns }
  Text.from_chars(from_the_left.map(column => line[column]))
}

test "a number is drawn whole, however it's written" {
  number = each(
    "12.5",
    "١٢٫٥",
    "۱۲٬۵۰۰",
    "1,250.75",
    "-3",
    "-.5",
    "50%",
    "1.5e-9",
    "12:30",
    "8/1/2027",
    "1\u{200F}2\u{200F}.5",
    "JOD",
  )
  expect as_drawn("من {number} لي") == "يل {number} نم"
  if number != "JOD" {
    expect as_drawn("a من {number} لي b", strip: :left_to_right) == "a يل {number} نم b"
  }
}

test "two numbers keep their order, and the punctuation after one isn't part of it" {
  expect as_drawn("من:12, 34.") == ".34 ,12:نم"
}

test "a stretch keeps its vowel signs and inner punctuation, but not what's round it" {
  expect as_drawn("a: مَن، لي! b", strip: :left_to_right) == "a: يل ،نَم! b"
  expect as_drawn("من: Hi, you!") == "!Hi, you :نم"
  expect as_drawn("من 5 big cats") == "big cats 5 نم"
}
