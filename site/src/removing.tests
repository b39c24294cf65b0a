// Removing a test, while an Undo, a form, a drop or another tab still knows of it.
import test_tabs { BrowserTab, css, open_tab, role }
import ./helpers {
  drop, expected_field, field_for, inspect, open_saved, outcome, remove_test, saved_exercise,
  tests_passed,
}
import ./rules/classes { means }

with test_tabs

// Every output that's saved for a student, after the expected output of its test.
fn outputs_of(tab: BrowserTab, name: Str) -> List<Text> {
  work = saved_exercise(tab)
  student = work.student(name) else panic("no such student")
  student.outputs.keys()
    .sorted()
    .map(id => "{work.test(id)?.expected else "?"} = {student.outputs[id]}")
}

test "removing a test asks first, drops its outputs and renumbers the rest" {
  tab = open_saved([means()])
  tab.click("Remove this test")
  expect tab.is_visible("Remove test 1?")
  tab.click("Cancel")
  expect outputs_of(tab, "Dalia").size == 3
  remove_test(tab, 2)
  expect outputs_of(tab, "Dalia") == ["Mean: 2.5 = Mean: 2.5", "Mean: 4 = Mean: 4.0"]
  expect tab.texts(css(".by-test li")) == ["Test 1: 3 pass", "Test 2: 1 pass"]
  remove_test(tab, 1)
  expect tab.value(expected_field) == "Mean: 4" and not tab.is_visible("Remove this test")
}

test "Undo brings back a student's outputs for the tests that remain, and no new test gets one" {
  tab = open_saved([means()])
  inspect(tab, "Dalia")
  tab.click("Remove Dalia")
  remove_test(tab, 2)
  if each(false, true) { tab.click("Add test") }
  tab.click("Undo")
  expect outputs_of(tab, "Dalia") == ["Mean: 2.5 = Mean: 2.5", "Mean: 4 = Mean: 4.0"]
  expect outcome(tab) == "Near miss" and tab.texts(css(".advice .need")) == ["Rounding"]
}

fn paste_for_hamza() -> BrowserTab {
  tab = open_saved([means()])
  inspect(tab, "Hamza")
  tab.click("Paste output")
  tab.paste(field_for(3), "Mean: 4")
  tab
}

test "an open form's outputs stay with their tests when another tab removes an earlier one" {
  (tab, other) = (paste_for_hamza(), open_tab("/"))
  remove_test(other, 1)
  expect tab.value(field_for(2)) == "Mean: 4"
  tab.click("Save")
  expect outputs_of(tab, "Hamza") == ["Mean: 1.33 = Mean: 1.33", "Mean: 4 = Mean: 4"]
  expect outcome(tab) == "Exact"
}

test "a form keeps an output whose test was removed, though a new test takes its number" {
  (tab, other) = (paste_for_hamza(), open_tab("/"))
  remove_test(other, 3)
  other.click("Add test")
  other.type(expected_field, "Mean: 4")
  stranded = "What their program printed for a removed test"
  expect tab.value(stranded) == "Mean: 4" and tab.is_disabled("Save")
  expect tab.screen().contains("Another tab has removed this test")
  tab.type(stranded, "")
  tab.click("Save")
  expect outputs_of(tab, "Hamza") == ["Mean: 2.5 = Mean: 2.5", "Mean: 1.33 = Mean: 1.33"]
}

test "files stay with their tests when another tab removes one while the question is open" {
  (tab, other) = (open_saved([means()]), open_tab("/"))
  files: List<Text> = ["Dalia.txt", "Dalia.2.txt", "Idris.3.txt"]
  drop(tab, files.map(name => (name, name)))
  remove_test(other, 1)
  tab.click("Replace")
  expect outputs_of(tab, "Dalia") == ["Mean: 1.33 = Dalia.2.txt", "Mean: 4 = Mean: 4.0"]
  expect outputs_of(tab, "Idris") == ["Mean: 4 = Idris.3.txt"]
  expect tab.screen().contains("Left out Dalia.txt, since the class changed")
}

test "two tabs that remove tests at once remove just those that they asked about, and never all" {
  (tab, other) = (open_saved([means()]), open_tab("/"))
  tab.click(role(:tab, "Test 2"))
  tab.click("Remove this test")
  remove_test(other, 1)
  leaves_one = each(false, true)
  if leaves_one { remove_test(other, 2) }
  tab.click("Remove")
  expect tab.is_visible("This is now the only test, so it can't be removed.") == leaves_one
  expect other.value(expected_field) == if leaves_one { "Mean: 1.33" } else { "Mean: 4" }
}

test "typing doesn't go on in another test when this one is removed, nor do its details stay" {
  (tab, other) = (open_saved([means()]), open_tab("/"))
  inspect(tab, "Dalia")
  tab.click(role(:tab, "Test 2"))
  tab.focus(expected_field)
  remove_test(other, 2)
  tab.press("x")
  expect tests_passed(tab) == ["2 of 2", "0 of 2", "1 of 2", "1 of 2", "–"]
  expect tab.has_text(css(".message"), "Test 2\nInput:\n4␣4")
}
