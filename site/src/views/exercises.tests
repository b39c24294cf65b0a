import test_tabs { open_tab }
import ../helpers {
  delete, expected_field, input_field, names, open_saved, output_field, passes, pick,
}
import ../rules/classes { means }

with test_tabs

const example = "Market receipt (example)"

test "an exercise for the same students starts with one empty test" {
  tab = open_saved([means()])
  pick(tab, "New exercise for the same students")
  expect not tab.is_visible("Test 1") and not tab.is_visible(input_field)
  expect tab.value(expected_field) == ""
  tab.type(expected_field, "Mean: 2.5")
  expect passes(tab) == "0 of 5 pass"
}

test "Undo puts a student back in the exercise that they were removed from" {
  tab = open_tab("/")
  tab.click("Remove Amal")
  tab.click("New exercise")
  tab.click("Undo")
  expect names(tab).is_empty() and tab.is_disabled("Copy all feedback")
  pick(tab, example)
  expect names(tab).has("Amal")
}

test "deleting asks first, and the last exercise gives way to a blank one" {
  tab = open_tab("/")
  pick(tab, "Delete this exercise")
  tab.click("Cancel")
  expect names(tab).size == 8
  pick(tab, "Delete this exercise")
  tab.click("Delete")
  tab.type(expected_field, "Hi")
  tab.reload()
  expect names(tab).is_empty() and tab.value(expected_field) == "Hi"
}

test "a tab whose exercise was deleted doesn't then follow another tab's new ones" {
  (tab, other) = (open_tab("/"), open_tab("/"))
  delete(other, example)
  tab.click("Add student")
  tab.type(output_field, "5")
  other.click("New exercise")
  expect tab.is_visible("Save") and tab.value(output_field) == "5"
}

test "whatever another tab adds or deletes, this one stays on its exercise while that exists" {
  set_time_limit(180s)
  (tab, other) = (open_tab("/"), open_tab("/"))
  for step in 0..3 {
    title = "Exercise {step}"
    tab.type("Exercise title", title)
    is_deleted = each(false, true)
    if is_deleted { delete(other, title) } else { other.click("New exercise") }
    expect (tab.value("Exercise title") == title) == not is_deleted
  }
}
