import json
import test_tabs { BrowserTab, open_tab }
import ../helpers {
  expected_field, field_for, findings, inspect, inspected, names, open_saved, outcome, output_field,
  outputs_of, passes, paste_over, pick, remove_test, saved, says_too_long, tests_passed,
}
import ../rules/classes { means, one_output }

with test_tabs

test "students are added one after another, and what's pasted isn't tidied" {
  tab = open_tab("/")
  tab.type(expected_field, "Hi 5")
  tab.click("Add student")
  tab.type("Name", " Lina ")
  tab.type(output_field, "Hi 5")
  tab.click("Save and next")
  expect tab.value("Name") == "" and tab.value(output_field) == "" and tab.is_focused("Name")
  tab.type("Name", "زيد")
  tab.paste(output_field, "\t Hi\u{200B} 5")
  tab.click("Save")
  expect passes(tab) == "1 of 10 pass" and names(tab).has("Lina") and inspected(tab) == "زيد"
  expect findings(tab)
    == [`Line 1, character 5: expected "5", but found a zero-width space (U+200B).`]
}

test "a blank or taken name is refused, and a canceled form leaves nothing behind" {
  tab = open_tab("/")
  tab.click("Add student")
  tab.type(output_field, "oops")
  expect tab.is_disabled("Save")
  tab.type("Name", "bashir ")
  expect tab.is_visible("Another student has that name.") and tab.is_disabled("Save and next")
  tab.press_in("Name", "enter")
  tab.click("Cancel")
  expect passes(tab) == "2 of 8 pass"
  tab.click("Add student")
  expect tab.value("Name") == "" and tab.value(output_field) == ""
}

test "renaming a student keeps their hidden characters" {
  tab = open_tab("/")
  before = findings(tab)
  tab.click("Edit")
  tab.type("Name", "Amal K")
  tab.click("Save")
  expect names(tab)[..2] == ["Amal K", "Bashir"] and findings(tab) == before
}

test "a student with no output waits, unless their program printed nothing" {
  tab = open_tab("/")
  tab.click("Add student")
  tab.type("Name", "Lina")
  tab.click("Save")
  expect outcome(tab) == "Not marked"
  tab.click("Paste output")
  tab.click("It printed nothing, so mark it as it is")
  tab.click("Save")
  expect outcome(tab) == "Wrong" and findings(tab) == ["Line 1, character 1: a line is missing."]
}

test "removing a student can be undone" {
  tab = open_tab("/")
  inspect(tab, "Bashir")
  tab.click("Remove Bashir")
  expect passes(tab) == "1 of 7 pass" and inspected(tab) == "Amal"
  tab.click("Undo")
  expect passes(tab) == "2 of 8 pass" and inspected(tab) == "Bashir"
}

test "a form that was left open doesn't undo what another tab has pasted since" {
  (tab, other) = (open_tab("/"), open_tab("/"))
  tab.click("Edit")
  other.click("Edit")
  other.type(output_field, "second try")
  other.click("Save")
  tab.press_in("Name", "enter")
  other.click("Edit")
  expect other.value(output_field) == "second try"
  expect tab.screen().contains("Another tab has changed this student.")
}

test "Undo brings an output back even if its student's name has been taken" {
  tab = open_tab("/")
  before = findings(tab)
  tab.click("Remove Amal")
  tab.click("Edit")
  tab.type("Name", "Amal")
  tab.click("Save")
  tab.click("Undo")
  expect passes(tab) == "2 of 8 pass" and outcome(tab) == "Exact"
  expect tab.is_visible("Another student is now called Amal, so this one is back as Amal (2).")
  inspect(tab, "Amal (2)")
  expect findings(tab) == before
}

test "a double click removes just the student who was chosen" {
  tab = open_tab("/")
  inspect(tab, "Bashir")
  tab.double_click("Remove Bashir")
  expect passes(tab) == "1 of 7 pass" and inspected(tab) == "Amal"
}

test "Escape doesn't throw away a pasted output unless the mentor agrees" {
  tab = open_tab("/")
  tab.click("Add student")
  tab.paste(output_field, "5")
  tab.press("escape")
  expect tab.is_visible("Discard your changes?")
  tab.click("Keep editing")
  expect tab.value(output_field) == "5"
  tab.press("escape")
  tab.click("Discard")
  expect not tab.is_visible("Save") and passes(tab) == "2 of 8 pass"
}

test "Save and next goes on through the class, though a name was typed with a space after it" {
  tab = open_tab("/")
  tab.click("Exercises")
  tab.click("New exercise for the same students")
  tab.click("Paste output")
  tab.type("Name", "Amal K ")
  tab.click("Save and next")
  expect tab.value("Name") == "Bashir"
}

test "an overlong output stays in the form, and can't be saved until it's shortened" {
  tab = open_tab("/")
  tab.click("Add student")
  tab.type("Name", "Lina")
  tab.paste(output_field, "x".repeat(100_001))
  expect says_too_long(tab) and tab.is_disabled("Save") and tab.is_disabled("Save and next")
  tab.press_in("Name", "enter")
  expect tab.value(output_field) == "x".repeat(100_001) and saved(tab) is none
  tab.press_in(output_field, "backspace")
  expect not says_too_long(tab)
  tab.click("Save")
  expect inspected(tab) == "Lina" and outcome(tab) == "Wrong"
}

// These 150,000 characters include line endings that a text field would change.
const old_output = "{"x".repeat(998)}\r\n".repeat(150)

const old_exercise = one_output("7", old_output)

test "a longer output that's already saved is marked, and outlasts a new name, Remove and Undo" {
  set_time_limit(120s)
  tab = open_saved([old_exercise])
  expect outcome(tab) == "Wrong"
  tab.click("Edit")
  tab.type("Name", "Lina K")
  expect not says_too_long(tab)
  tab.click("Save")
  tab.click("Remove Lina K")
  expect names(tab).is_empty()
  tab.click("Undo")
  expect names(tab) == ["Lina K"] and (saved(tab) else "").contains(json.encode(old_output))
}

test "a longer output that's already saved can't be edited or copied into another" {
  set_time_limit(120s)
  (tab, other) = (open_saved([old_exercise]), open_tab("/"))
  tab.click("Edit")
  if each("edited", "copied") == "edited" {
    tab.press_in(output_field, "y")
  } else {
    other.click("Edit")
    other.type("Name", "Lina K")
    other.click("Save")
  }

  before = saved(tab)
  tab.press_in("Name", "enter")
  expect says_too_long(tab) and saved(tab) == before
}

test "the form takes all of a student's outputs, each with its own printed nothing" {
  tab = open_saved([means()])
  inspect(tab, "Hamza")
  tab.click("Paste output")
  expect tab.value(field_for(2)) == "Mean: 1.33" and tab.is_focused(field_for(3))
  tab.click("It printed nothing for test 3")
  tab.click("Save and next")
  expect tab.value("Name") == "Idris" and not tab.is_checked("It printed nothing for test 3")
  tab.type(field_for(1), "Mean: 2.5")
  tab.type(field_for(3), "Mean: 4")
  tab.click("Save")
  expect outcome(tab) == "Incomplete" and tests_passed(tab)[3..] == ["2 of 3", "2 of 3"]
  inspect(tab, "Hamza")
  expect outcome(tab) == "Wrong"
}

test "Save and next goes to a student who lacks an output for a test that counts" {
  tab = open_saved([means()])
  tab.click("Add test")
  tab.click("Edit")
  tab.click("Save and next")
  expect tab.value("Name") == "Hamza" and tab.is_focused(field_for(3))
}

test "the limit is on each of a student's outputs, and not on their sum" {
  set_time_limit(120s)
  tab = open_saved([means()])
  tab.click("Edit")
  paste_over(tab, field_for(1), "x".repeat(100_000))
  paste_over(tab, field_for(3), "x".repeat(100_001))
  expect says_too_long(tab) and tab.is_disabled("Save")
  tab.press("backspace")
  tab.click("Save")
  expect tests_passed(tab)[0] == "1 of 3"
}

test "leaving asks first just when something would be lost" {
  set_time_limit(120s)
  tab = open_tab("/")
  change = each("nothing", "name", "output", "printed nothing")
  tab.click("Exercises")
  tab.click("New exercise for the same students")
  tab.click("Paste output")
  match change {
    "name" => tab.type("Name", "Lina")
    "output" => tab.type(output_field, " ")
    "printed nothing" => tab.click("It printed nothing, so mark it as it is")
    else => {}
  }

  if each("escape", "reload") == "escape" { tab.press("escape") } else { tab.reload() }
  was_asked = tab.is_visible("Discard your changes?") or not tab.browser_messages().is_empty()
  expect was_asked == (change != "nothing")
}

test "a form closes if another tab deletes its exercise" {
  (tab, other) = (open_tab("/"), open_tab("/"))
  tab.click("Edit")
  expect tab.is_visible("Save")
  pick(other, "Delete this exercise")
  other.click("Delete")
  expect not tab.is_visible("Save")
}

fn paste_for_hamza() -> BrowserTab {
  tab = open_saved([means()])
  inspect(tab, "Hamza")
  tab.click("Paste output")
  tab.paste(field_for(3), "Mean: 4")
  tab
}

test "an open form's outputs stay with their tests when another tab removes an earlier one" {
  (tab, other) = (paste_for_hamza(), open_tab("/"))
  remove_test(other, 1)
  expect tab.value(field_for(2)) == "Mean: 4"
  tab.click("Save")
  expect outputs_of(tab, "Hamza") == ["Mean: 1.33 = Mean: 1.33", "Mean: 4 = Mean: 4"]
  expect outcome(tab) == "Exact"
}

test "a form keeps an output whose test was removed, though a new test takes its number" {
  (tab, other) = (paste_for_hamza(), open_tab("/"))
  remove_test(other, 3)
  other.click("Add test")
  other.type(expected_field, "Mean: 4")
  stranded = "What their program printed for a removed test"
  expect tab.value(stranded) == "Mean: 4" and tab.is_disabled("Save")
  expect tab.screen().contains("Another tab has removed this test")
  tab.type(stranded, "")
  tab.click("Save")
  expect outputs_of(tab, "Hamza") == ["Mean: 2.5 = Mean: 2.5", "Mean: 1.33 = Mean: 1.33"]
}
