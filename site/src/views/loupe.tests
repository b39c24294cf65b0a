import test_tabs { BrowserTab, css }
import ../helpers { findings, inspect, open_saved }
import ../rules/classes { exercise_with, one_output, student_with }
import ../rules/standing { mark_class }

// A strip's characters, or another part of its cells, as they lie on the screen from left to right.
fn as_drawn(tab: BrowserTab, side: Str, part: Str = ".shape") -> Text {
  var shapes = List<(F64, Text)>()
  for number in 1..=cell_count {
    cell = ".strip.{side} .cell:nth-child({number})"
    shapes.push((tab.bounding_box(css(cell)).x, tab.texts(css("{cell} {part}")).join("")))
  }

  shapes.sorted_by(shape => shape.0).map(shape => shape.1).join("")
}

test "on an Arabic line, words read from the right and numbers from the left" with test_tabs {
  tab = open_pair("ثمن 12.5", "ثمن  12.5")
  expect as_drawn(tab, "printed") == "end12.5␣␣نمث"
  expect as_drawn(tab, "wanted") == "end12.5␣نمث"
  expect tab.texts(css(".cell.here > *")) == ["␣", "5", "1", "5"]
}

fn open_pair(expected: Str, printed: Str) -> BrowserTab {
  open_saved([one_output(expected, printed)])
}

test "an Arabic line runs from the right when its difference is in a number" with test_tabs {
  tab = open_pair("ثمن 12.5", "ثمن 12.6")
  expect as_drawn(tab, "printed") == "end12.6␣نمث"
  expect as_drawn(tab, "wanted") == "end12.5␣نمث"
  expect tab.texts(css(".strip.printed .cell:first-child > *")) == ["ث", "1"]
  expect tab.texts(css(".cell.here > *")) == ["6", "8", "5", "8"]
}

test "the expected line's first letter gives the direction, or else the printed line's" {
  (expected, printed, is_leftward) = each(
    ("ثمن ١٢٫٥", "ثمن ١٢٫٦", true),
    ("ثمن 12.5", "ثمن 12", true),
    ("12.5 دينار", "12.6 دينار", true),
    ("12.5 دينار", "12.6", true),
    ("5 دينار", "-5 دينار", true),
    ("ثمن JOD 12.5", "ثمن JOD 12.6", true),
    ("Name: أمل 12", "Name: أمل 13", false),
    ("Total: 12.5 دينار", "Total: 12.6 دينار", false),
    ("Total: ٧٫٤٥", "Total: ٧٫٤٦", false),
    ("٧٫٤٥", "٧٫٤٦", false),
    ("ثمن 5 JOD", "ثمن 5 USD", true),
    ("Total is 12", "أدخل: Total is 13", false),
    ("مرحبا", "Hello", true),
    ("\u{FEE3}\u{FEE6}", "", true),
    ("12", "ثمن 12", true),
    ("a", "a\n5 دينار", true),
    ("1 2\nشكرا", "شكرا", false),
  )
  work = one_output(expected, printed)
  found = mark_class(work)[0].marks[0].first else panic("they differ")
  direction = direction_of(found, Texts { expected, actual: printed })
  expect (direction == :right_to_left) == is_leftward
}

test "a close-up runs as its expected line does, and each word reads in its own direction"
    with test_tabs {
  set_time_limit(120s)
  (expected, printed, wanted, found) = each(
    ("مرحبا\nمع السلامة", "مرحبا", "endةمالسلا␣عم", ""),
    ("ثمن 5 USD", "ثمن 5 JOD", "endUSD␣5␣نمث", "endJOD␣5␣نمث"),
    ("Total is 12\nشكرا", "شكرا", "Total␣is␣12end", ""),
    ("Name: أحمد", "Name: احمد", "Name:␣دمحأend", "Name:␣دمحاend"),
    ("المجموع 12", "Total is 12", "end12␣عومجملا", "endTotal␣is␣12"),
  )
  tab = open_pair(expected, printed)
  expect as_drawn(tab, "wanted") == wanted
  expect if found == "" { tab.count(css(".strip")) == 1 } else { as_drawn(tab, "printed") == found }
}

// Each of these is as it's printed, and then as it should lie from left to right.
const latin_words: List<(Text, Text)> = [("ab", "ab"), ("a b", "a b"), ("a 12", "a 12")]
const arabic_words: List<(Text, Text)> = [("من", "نم"), ("م ن", "ن م"), ("م 12", "12 م")]

test "words read in their own direction, whichever script leads and whatever was printed"
    with test_tabs {
  set_time_limit(120s)
  at = each(0..3)
  (latin, arabic) = (latin_words[at], arabic_words[at])
  (line, drawn) = each(
    ("{latin.0} {arabic.0}", "{latin.1} {arabic.1}end"),
    ("{arabic.0} {latin.0}", "end{latin.1} {arabic.1}"),
  )

  // Some leave the line out, above one of either script, and some get its first letter wrong.
  next = each("x", "س")
  outputs: List<Text> = ["", next, "x{line}\n{next}", "س{line}\n{next}"]
  students = List.filled_by(outputs.size, i => student_with("S{i}", [outputs[i]]))
  tab = open_saved([exercise_with(["{line}\n{next}"], students)])
  for student in students {
    inspect(tab, student.name)
    expect as_drawn(tab, "wanted") == drawn.replace(" ", "␣")
  }
}

test "a Hebrew word reads from the right, in strips that run from the left" with test_tabs {
  tab = open_pair("שלום", "שלוש")
  expect findings(tab)[0].starts_with("Line 1, character 4:") and tab.count(css(".leftward")) == 0
  expect as_drawn(tab, "wanted", part: "small") == "43215"
}

test "what's before and after a stretch doesn't turn with it" with test_tabs {
  tab = open_pair("من", "5 big cats!")
  expect tab.count(css(".leftward")) == 1 and as_drawn(tab, "printed") == "end!big␣cats␣5"
}
