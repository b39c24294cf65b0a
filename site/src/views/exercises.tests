import test_tabs { BrowserTab, open_tab }
import ../helpers {
  delete, expected_field, flip, input_field, names, open_saved, output_field, passes, pick,
}
import ../rules/classes { means }

with test_tabs

const example = "Market receipt (example)"

test "each exercise keeps its own outputs and allowances, across a reload" {
  set_time_limit(120s)
  tab = open_tab("/")
  flip(tab, "Arabic digits")
  pick(tab, "New exercise for the same students")
  tab.type("Exercise title", "Sums")
  tab.type(expected_field, "5")
  tab.click("Paste output")
  tab.type(output_field, "٥")
  tab.click("Save and next")
  expect tab.value("Name") == "Bashir" and tab.value(output_field) == ""
  tab.type(output_field, "5")
  tab.click("Save")

  tab.reload()
  expect tab.value("Exercise title") == "Sums" and tab.value(expected_field) == "5"
  expect passes(tab) == "1 of 8 pass"
  pick(tab, example)
  expect passes(tab) == "3 of 8 pass" and tab.value(expected_field).starts_with("Bread")
}

test "an exercise for the same students starts with one empty test" {
  tab = open_saved([means()])
  pick(tab, "New exercise for the same students")
  expect not tab.is_visible("Test 1") and not tab.is_visible(input_field)
  expect tab.value(expected_field) == ""
  tab.type(expected_field, "Mean: 2.5")
  expect passes(tab) == "0 of 5 pass"
}

test "Undo puts a student back in the exercise that they were removed from" {
  tab = open_tab("/")
  tab.click("Remove Amal")
  tab.click("New exercise")
  tab.click("Undo")
  expect names(tab).is_empty() and tab.is_disabled("Copy all feedback")
  pick(tab, example)
  expect names(tab).has("Amal")
}

test "deleting asks first, and the last exercise gives way to a blank one" {
  tab = open_tab("/")
  pick(tab, "Delete this exercise")
  tab.click("Cancel")
  expect names(tab).size == 8
  pick(tab, "Delete this exercise")
  tab.click("Delete")
  tab.type(expected_field, "Hi")
  tab.reload()
  expect names(tab).is_empty() and tab.value(expected_field) == "Hi"
}

test "two tabs keep each other's changes, and each stays on its own exercise" {
  (tab, other) = (open_tab("/"), open_tab("/"))
  tab.click("Add student")
  tab.type("Name", "Lina")
  flip(other, "Rounding")
  other.click("New exercise")
  tab.click("Save")
  expect passes(tab) == "3 of 9 pass" and names(other).is_empty()
}

test "a form closes if another tab deletes its exercise" {
  (tab, other) = (open_tab("/"), open_tab("/"))
  tab.click("Edit")
  expect tab.is_visible("Save")
  pick(other, "Delete this exercise")
  other.click("Delete")
  expect not tab.is_visible("Save")
}

test "a tab whose exercise was deleted doesn't then follow another tab's new ones" {
  (tab, other) = (open_tab("/"), open_tab("/"))
  delete(other, example)
  tab.click("Add student")
  tab.type(output_field, "5")
  other.click("New exercise")
  expect tab.is_visible("Save") and tab.value(output_field) == "5"
}

test "whatever another tab adds or deletes, this one stays on its exercise while that exists" {
  set_time_limit(180s)
  (tab, other) = (open_tab("/"), open_tab("/"))
  for step in 0..3 {
    title = "Exercise {step}"
    tab.type("Exercise title", title)
    is_deleted = each(false, true)
    if is_deleted { delete(other, title) } else { other.click("New exercise") }
    expect (tab.value("Exercise title") == title) == not is_deleted
  }
}
