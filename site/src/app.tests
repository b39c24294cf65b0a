import json
import test_tabs { BrowserTab, css, open_tab, role }
import ./helpers {
  add_student, drop, expected_field, flip, inspect, names, open_saved, output_field, passes,
  paste_over, results, saved,
}
import ./rules/classes { means }
import ./rules/exercise { Exercise, Student }
import ./rules/shelf { Entry }

with test_tabs

test "the example class is marked, with the fewest allowances and the first differences" {
  tab = open_tab("/")
  expect passes(tab) == "2 of 8 pass"
  expect tab.texts(css(".tally li")) == ["Exact 1", "Accepted 1", "Near miss 4", "Wrong 2"]
  expect tab.texts(css("td .outcome")).join(", ")
    == "Near miss, Exact, Accepted, Near miss, Near miss, Near miss, Wrong, Wrong"
  expect tab.texts(css("td .need")).join(", ")
    == "Hidden marks, Arabic digits, Spacing, Rounding, Blank lines, Line order, Arabic digits"
  expect tab.texts(css("td .need.on")) == ["Spacing"]
  expect tab.texts(css("td .needs.muted")) == ["None needed", "None would help", "None would help"]
  expect tab.texts(css("td .place")) == [
    "Line 4, char. 8", "–", "–", "Line 1, char. 15", "Line 1, char. 1", "Line 1, char. 9",
    "Line 1, char. 1", "Line 4, char. 1",
  ]
}

test "README.md's example runs as it's shown" {
  set_time_limit(120s)
  tab = open_tab("/")
  tab.click("New exercise")
  tab.paste(expected_field, "Mean: 2.50")
  for (name, mean) in [("Amal", "2.50"), ("Bashir", "٢٫٥٠"), ("Dalia", "2.5"), ("Nour", "2.75")] {
    add_student(tab, name, "Mean: {mean}")
  }

  flip(tab, "Arabic digits")
  expect results(tab) == ["Exact", "Accepted", "Near miss", "Wrong"]
  expect tab.texts(css("td .needs"))
    == ["None needed", "Arabic digits", "Rounding", "None would help"]
  inspect(tab, "Dalia")
  tab.click("Copy feedback")
  expect tab.copied() == """
    Hello Dalia,

    Nearly there! Your answer differs only in how it is printed.

    Line 1, character 10: expected "0", but found the end of the line.
    Your line:
    Mean:␣2.5⟦⟧
    Expected:
    Mean:␣2.5⟦0⟧
    Tip: print the number with the same decimal places as the expected one.

    The place is inside ⟦ ⟧. Each ␣ is a space.
    """
  flip(tab, "Rounding")
  expect results(tab) == ["Exact", "Accepted", "Accepted", "Wrong"]
}

test "each switch says what it would do, and then does it to the whole class" {
  tab = open_tab("/")
  expect tab.texts(css(".effect")) == [
    "Lets 1 pass", "Helps 1 student", "Helps 1 student", "1 more would pass", "Changes no result",
    "1 more would pass", "Helps 1 student",
  ]
  flip(tab, "Hidden marks")
  expect tab.texts(css("#effect-digit_forms")) == ["2 more would pass"]
  flip(tab, "Arabic digits")
  expect passes(tab) == "4 of 8 pass"
  flip(tab, "Spacing")
  expect passes(tab) == "3 of 8 pass"
}

test "the tally and the switches count students, by their result over all the tests" {
  tab = open_saved([means()])
  expect results(tab) == ["Exact", "Near miss", "Wrong", "Incomplete", "Not marked"]
  expect tab.texts(css("td .need")) == ["Letter case", "Rounding"]
  expect tab.texts(css("td .needs.muted")) == ["None needed", "None would help", "–", "–"]
  expect passes(tab) == "1 of 5 pass" and tab.texts(css("#effect-rounding")) == ["Helps 1 student"]
  flip(tab, "Letter case")
  expect tab.texts(css("#effect-rounding")) == ["1 more would pass"]
  flip(tab, "Rounding")
  expect results(tab) == ["Exact", "Accepted", "Wrong", "Incomplete", "Not marked"]
  expect passes(tab) == "2 of 5 pass"
}

test "the decimal places decide what rounding excuses" {
  tab = open_tab("/")
  flip(tab, "Rounding")
  flip(tab, "Letter case")
  expect passes(tab) == "3 of 8 pass"

  // Nour's 7.54 and the expected 7.45 both round to 7.5.
  tab.type("Decimal places", "1 place")
  expect passes(tab) == "4 of 8 pass"
  tab.type("Decimal places", "Auto: 2 places")
  expect passes(tab) == "3 of 8 pass"
}

test "changing the expected output remarks the class, and nobody is marked without one" {
  tab = open_tab("/")
  tab.type(expected_field, "Hello")
  expect tab.texts(css(".tally li")) == ["Wrong 8"]
  tab.type(expected_field, "")
  expect tab.texts(css(".tally li")) == ["Not marked 8"]
}

test "the page fits a phone, even with a long line" {
  tab = open_tab("/")
  tab.resize(360, 740)
  tab.paste(expected_field, "word ".repeat(60))
  expect not tab.overflows_horizontally(css("html"))
  tab.click("Both outputs")
  expect not tab.overflows_horizontally(css("html"))
}

test "on a phone, the class list has room for every student" {
  students = List.filled_by(40, at => Student { name: "S{at.zero_pad(2)}" })
  tab = open_saved([Exercise { students }])
  tab.resize(each(360, 800), 740)
  expect names(tab).size == 40
  (list, last) = (tab.bounding_box(css(".marks")), tab.bounding_box(role(:button, "S39")))
  expect last.y + last.height <= list.y + list.height
}

test "the class can be sorted by result" {
  tab = open_tab("/")
  tab.click("Result")
  expect names(tab)[..3] == ["Bashir", "Dalia", "Amal"]
}

test "random use doesn't break the page" {
  set_time_limit(180s)
  open_tab("/").run_random_steps(60)
}

test "tabbing through the expected output leaves the marks alone" {
  tab = open_tab("/")
  tab.focus("New exercise")
  tab.press("tab")
  expect tab.is_focused(expected_field)
  tab.press("tab")
  expect passes(tab) == "2 of 8 pass"
}

test "an output field holds just what was entered, and Tab leaves it" {
  set_time_limit(120s)
  tab = open_tab("/")
  field = each(expected_field, output_field)
  (key, added) = each(("tab", ""), ("shift+tab", ""), ("enter", "\n"), ("(", "("), ("\"", "\""))
  if field == output_field { tab.click("Edit") }
  tab.type(field, "  a:")
  tab.press(key)
  expect tab.value(field) == "  a:{added}"
  expect tab.is_focused(field) == not key.ends_with("tab")
}

test "a double click on a button saves just what a single one does" {
  set_time_limit(120s)
  button = each("Remove Amal", "New exercise", "Save and next")
  (once, twice) = (open_tab("/", browser: "once"), open_tab("/", browser: "twice"))
  for tab in [once, twice] {
    if button == "Save and next" {
      tab.click("Add student")
      tab.type("Name", "Lina")
    }
  }

  once.click(button)
  twice.double_click(button)
  expect not saved_exercises(once).is_empty() and saved_exercises(twice) == saved_exercises(once)
}

// This leaves out each save's stamp and each exercise's id, which are random.
fn saved_exercises(tab: BrowserTab) -> List<Exercise?> {
  tab.stored_keys(:local)
    .filter(key => key.starts_with("exercise/"))
    .map(key => json.decode<Entry>(tab.stored(:local, key) else "").exercise)
    .map(found => found.map(work => Exercise { ..work, id: 0 }))
}

type Route = file | new_student | edited_student | expected

fn offer(tab: BrowserTab, route: Route, output: Str) {
  match route {
    :file => drop(tab, [("Lina.txt", output)])
    :new_student | :edited_student => {
      tab.click(if route == :new_student { "Add student" } else { "Edit" })
      tab.type("Name", "Lina")
      paste_over(tab, output_field, output)
      tab.press_in("Name", "enter")
    }
    :expected => paste_over(tab, expected_field, output)
  }
}

test "by every route, an output is saved whole if it fits, and otherwise nothing is saved" {
  set_time_limit(180s)
  tab = open_tab("/")
  count = each(100_000, 100_001)

  // These five code points are another number of bytes, of UTF-16 units and of drawn letters.
  output: Text = "😀مَ\u{200F}\n{"x".repeat(count - 5)}"
  offer(tab, Route.all[each(0..Route.all.size)], output)
  if count == 100_000 {
    expect (saved(tab) else "").contains(json.encode(output))
  } else {
    expect saved(tab) is none
  }

  for part in ["at most 100,000 characters", "may be stuck in a loop", "just its first lines"] {
    expect tab.screen().contains(part) == (count > 100_000)
  }
}
