import test_tabs { open_tab }
import ../helpers { expected_field, flip, open_saved, outcome, paste_over, saved, says_too_long }
import ../rules/exercise { Exercise, Student, Test }

with test_tabs

const seven = Exercise { tests: [Test { expected: "7" }], students: [Student("Lina", "7")] }

test "an overlong expected output stays in its field, and the last that fitted stays in force" {
  tab = open_saved(seven)
  (before, long) = (saved(tab), "x".repeat(100_001))
  paste_over(tab, expected_field, long)
  expect says_too_long(tab) and tab.value(expected_field) == long
  expect tab.screen().contains("still marked against the last expected output that fitted")
  expect outcome(tab) == "Exact" and saved(tab) == before
  if each("reload", "shorten") == "reload" {
    tab.reload()
    expect tab.value(expected_field) == "7" and not says_too_long(tab)
  } else {
    tab.press("backspace")
    expect outcome(tab) == "Wrong" and not says_too_long(tab)
  }
}

test "a refused expected output outlasts changes in either tab, but stays with its exercise" {
  (tab, other) = (open_saved(seven), open_tab("/"))
  other.type(expected_field, "8")
  expect tab.value(expected_field) == "8"
  long = "x".repeat(100_001)
  paste_over(tab, expected_field, long)
  flip(tab, "Rounding")
  other.type(expected_field, "7.0")
  expect says_too_long(tab) and tab.value(expected_field) == long and outcome(tab) == "Accepted"
  tab.click("New exercise")
  expect tab.value(expected_field) == "" and not says_too_long(tab)
}

test "a longer expected output that's already saved is used, and only one that fits replaces it" {
  set_time_limit(120s)
  long = "x".repeat(150_000)
  tab = open_saved(Exercise { tests: [Test { expected: long }], students: [Student("Lina", long)] })
  expect outcome(tab) == "Exact" and not says_too_long(tab)
  tab.press_in(expected_field, "y")
  expect outcome(tab) == "Exact" and says_too_long(tab)
  tab.press("backspace")
  expect outcome(tab) == "Exact" and not says_too_long(tab)
  paste_over(tab, expected_field, "7")
  expect outcome(tab) == "Wrong"
}
