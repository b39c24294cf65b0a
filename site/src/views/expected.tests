import test_tabs { css, open_tab, role }
import ../helpers {
  expected_field, flip, input_field, inspect, open_saved, outcome, outputs_of, passes, paste_over,
  remove_test, results, saved, says_too_long, tests_passed,
}
import ../rules/classes { means, one_output }
import ../rules/exercise { Exercise, Test }

with test_tabs

const seven = one_output("7", "7")

test "an overlong expected output stays in its field, and the last that fitted stays in force" {
  tab = open_saved([seven])
  (before, long) = (saved(tab), "x".repeat(100_001))
  paste_over(tab, expected_field, long)
  expect says_too_long(tab) and tab.value(expected_field) == long
  expect tab.screen().contains("still marked against the last expected output that fitted")
  expect outcome(tab) == "Exact" and saved(tab) == before
  if each("reload", "shorten") == "reload" {
    tab.reload()
    expect tab.value(expected_field) == "7" and not says_too_long(tab)
  } else {
    tab.press("backspace")
    expect outcome(tab) == "Wrong" and not says_too_long(tab)
  }
}

test "a refused expected output outlasts changes in either tab, but stays with its exercise" {
  (tab, other) = (open_saved([seven]), open_tab("/"))
  other.type(expected_field, "8")
  expect tab.value(expected_field) == "8"
  long = "x".repeat(100_001)
  paste_over(tab, expected_field, long)
  flip(tab, "Rounding")
  other.type(expected_field, "7.0")
  expect says_too_long(tab) and tab.value(expected_field) == long and outcome(tab) == "Accepted"
  tab.click("New exercise")
  expect tab.value(expected_field) == "" and not says_too_long(tab)
}

test "a longer expected output that's already saved is used, and only one that fits replaces it" {
  set_time_limit(120s)
  long = "x".repeat(150_000)
  tab = open_saved([one_output(long, long)])
  expect outcome(tab) == "Exact" and not says_too_long(tab)
  tab.press_in(expected_field, "y")
  expect outcome(tab) == "Exact" and says_too_long(tab)
  tab.press("backspace")
  expect outcome(tab) == "Exact" and not says_too_long(tab)
  paste_over(tab, expected_field, "7")
  expect outcome(tab) == "Wrong"
}

test "a test with no expected output changes nothing, until it's given one" {
  tab = open_saved([means()])
  tab.click("Copy all feedback")
  before = (results(tab), tests_passed(tab), tab.texts(css(".effect, .by-test, option")))
  tab.click("Add test")
  tab.type(input_field, "0")
  expect (results(tab), tests_passed(tab), tab.texts(css(".effect, .by-test, option"))) == before
  expect passes(tab) == "1 of 5 pass" and tab.count(css(".copied")) == 4
  tab.type(expected_field, "Mean: 0")
  expect tests_passed(tab) == ["3 of 4", "0 of 4", "1 of 4", "2 of 4", "–"]
}

test "each test keeps its own input and expected output, across a reload" {
  tab = open_saved([means()])
  tab.click(role(:tab, "Test 2"))
  expect tab.value(input_field) == "1 1 2" and tab.value(expected_field) == "Mean: 1.33"
  tab.type(input_field, "1 1")
  tab.type(expected_field, "Mean: 1.0")
  tab.reload()
  expect tab.value(input_field) == "2 3" and tab.value(expected_field) == "Mean: 2.5"
  expect tab.texts(css(".by-test strong")) == ["3", "1", "1"]
  tab.click(role(:tab, "Test 2"))
  expect tab.value(input_field) == "1 1" and tab.value(expected_field) == "Mean: 1.0"
}

test "there's room for ten tests, which fit a phone" {
  set_time_limit(120s)
  tab = open_saved([seven])
  tab.resize(360, 740)
  for _ in 2..=10 {
    tab.click("Add test")
    tab.paste(expected_field, "7")
  }

  expect tab.is_disabled("Add test") and tests_passed(tab) == ["1 of 10"]
  expect not tab.overflows_horizontally(css("html"))
}

test "an input is out of the way until it's wanted, and is refused past 1,000 characters" {
  tab = open_saved([seven])
  expect not tab.is_visible(input_field)
  tab.click("Add input")
  expect tab.is_focused(input_field)
  full = "😀".repeat(1000)
  tab.paste(input_field, full)
  expect not says_too_long(tab) and outcome(tab) == "Exact"
  tab.press("x")
  expect says_too_long(tab) and tab.value(input_field) == "{full}x"
  tab.reload()
  expect tab.value(input_field) == full
  tab.type(input_field, "")
  expect tab.is_focused(input_field)
}

test "an input follows another tab, unless it has been refused" {
  (tab, other) = (open_saved([Exercise { tests: [Test { input: "1" }] }]), open_tab("/"))
  other.type(input_field, "2")
  expect tab.value(input_field) == "2"
  long = "x".repeat(1001)
  paste_over(tab, input_field, long)
  other.type(input_field, "3")
  expect tab.value(input_field) == long and says_too_long(tab)
  tab.reload()
  expect tab.value(input_field) == "3" and not says_too_long(tab)
}

test "removing a test asks first, drops its outputs and renumbers the rest" {
  tab = open_saved([means()])
  tab.click("Remove this test")
  expect tab.is_visible("Remove test 1?")
  tab.click("Cancel")
  expect outputs_of(tab, "Dalia").size == 3
  remove_test(tab, 2)
  expect outputs_of(tab, "Dalia") == ["Mean: 2.5 = Mean: 2.5", "Mean: 4 = Mean: 4.0"]
  expect tab.texts(css(".by-test li")) == ["Test 1: 3 pass", "Test 2: 1 pass"]
  remove_test(tab, 1)
  expect tab.value(expected_field) == "Mean: 4" and not tab.is_visible("Remove this test")
}

test "Undo brings back a student's outputs for the tests that remain, and no new test gets one" {
  tab = open_saved([means()])
  inspect(tab, "Dalia")
  tab.click("Remove Dalia")
  remove_test(tab, 2)
  if each(false, true) { tab.click("Add test") }
  tab.click("Undo")
  expect outputs_of(tab, "Dalia") == ["Mean: 2.5 = Mean: 2.5", "Mean: 4 = Mean: 4.0"]
  expect outcome(tab) == "Near miss" and tab.texts(css(".advice .need")) == ["Rounding"]
}

test "two tabs that remove tests at once remove just those that they asked about, and never all" {
  (tab, other) = (open_saved([means()]), open_tab("/"))
  tab.click(role(:tab, "Test 2"))
  tab.click("Remove this test")
  remove_test(other, 1)
  leaves_one = each(false, true)
  if leaves_one { remove_test(other, 2) }
  tab.click("Remove")
  expect tab.is_visible("This is now the only test, so it can't be removed.") == leaves_one
  expect other.value(expected_field) == if leaves_one { "Mean: 1.33" } else { "Mean: 4" }
}

test "typing doesn't go on in another test when this one is removed, nor do its details stay" {
  (tab, other) = (open_saved([means()]), open_tab("/"))
  inspect(tab, "Dalia")
  tab.click(role(:tab, "Test 2"))
  tab.focus(expected_field)
  remove_test(other, 2)
  tab.press("x")
  expect tests_passed(tab) == ["2 of 2", "0 of 2", "1 of 2", "1 of 2", "–"]
  expect tab.has_text(css(".message"), "Test 2\nInput:\n4␣4")
}
