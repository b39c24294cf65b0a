import test_tabs { css, open_tab }
import ../helpers { flip, names, open_saved, tests_passed }
import ../rules/classes { exercise_with, means, student_with }

with test_tabs

test "the class list shows how many tests each student passes, and which" {
  tab = open_saved([means()])
  expect tests_passed(tab) == ["3 of 3", "0 of 3", "1 of 3", "2 of 3", "–"]
  expect tab.texts(css("tr:has(.outcome.is-wrong) .is-exact")) == ["1"]
  expect tab.texts(css("td .test-badge.is-unmarked")) == ["3"]
  expect tab.texts(css(".by-test li")) == ["Test 1: 3 pass", "Test 2: 2 pass", "Test 3: 1 pass"]
  expect tab.texts(css("td .place"))
    == ["–", "Test 1 Line 1, char. 1", "Test 2 Line 1, char. 9", "–", "–"]
  flip(tab, "Letter case")
  flip(tab, "Rounding")
  expect tests_passed(tab) == ["3 of 3", "3 of 3", "2 of 3", "2 of 3", "–"]
  expect tab.texts(css(".by-test li")) == ["Test 1: 4 pass", "Test 2: 3 pass", "Test 3: 3 pass"]
}

test "first differences sort by test and then by line" {
  tab = open_saved([
    exercise_with(
      ["a\nb", "c"],
      [
        student_with("Amal", ["a\nb", "x"]),
        student_with("Bashir", ["a\nx", "c"]),
        student_with("Dalia", ["x", "x"]),
      ],
    ),
  ])
  tab.click("First difference")
  expect names(tab) == ["Dalia", "Bashir", "Amal"]
}

test "the extra column fits beside a student's details" {
  tab = open_saved([means()])
  tab.resize(each(1120, 1400), 800)
  expect not tab.overflows_horizontally(css(".marks"))
    and not tab.overflows_horizontally(css("html"))
}

test "with one test, nothing is counted by test" {
  expect open_tab("/").count(css(".passed, .by-test, .test-badge, .test-tabs, .test-input")) == 0
}
