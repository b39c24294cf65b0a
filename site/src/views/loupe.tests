import test_tabs { BrowserTab, css }
import ../helpers { open_saved }
import ../rules/exercise { Exercise, Student, Test }

// A strip's characters as they lie on the screen, from left to right.
fn as_drawn(tab: BrowserTab, side: Str) -> Text {
  var shapes = List<(F64, Text)>()
  for number in 1..=cell_count {
    cell = ".strip.{side} .cell:nth-child({number})"
    shapes.push((tab.bounding_box(css(cell)).x, tab.texts(css("{cell} .shape")).join("")))
  }

  shapes.sorted_by(shape => shape.0).map(shape => shape.1).join("")
}

test "on an Arabic line, words read from the right and numbers from the left" with test_tabs {
  students = [Student("Lina", "ثمن  12.5")]
  tab = open_saved(Exercise { tests: [Test { expected: "ثمن 12.5" }], students })
  expect as_drawn(tab, "printed") == "end12.5␣␣نمث"
  expect as_drawn(tab, "wanted") == "end12.5␣نمث"
  expect tab.texts(css(".cell.here > *")) == ["␣", "5", "1", "5"]
}

fn left_to_right(text: Str) -> Text {
  line = text.char_list()
  columns = from_the_right(line, List.filled_by(line.size, column => column))
  Text.from_chars(columns.reversed().map(column => line[column]))
}

test "a number is drawn whole, however it's written" {
  number = each(
    "12.5",
    "١٢٫٥",
    "۱۲٬۵۰۰",
    "1,250.75",
    "-3",
    "-.5",
    "50%",
    "1.5e-9",
    "12:30",
    "8/1/2027",
    "1\u{200F}2\u{200F}.5",
    "JOD",
  )
  expect left_to_right("من {number} لي") == "يل {number} نم"
}

test "two numbers keep their order, and the punctuation after one isn't part of it" {
  expect left_to_right("من:12, 34.") == ".34 ,12:نم"
}
