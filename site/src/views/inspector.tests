import test_tabs { BrowserTab, css, open_tab, role }
import ../helpers { expected_field, findings, flip, inspect, inspected, open_saved }
import ../rules/classes { exercise_with, means, student_with }

with test_tabs

test "allowing one difference reveals the next, at its place in the original" {
  tab = open_tab("/")
  expect inspected(tab) == "Amal"
  expect tab.texts(css(".advice .need")) == ["Hidden marks", "Arabic digits"]
  expect tab.texts(css(".cell.here > *")) == ["RLM", "8", "7", "8"]
  expect tab.texts(css(".strip.printed .shape")).join("") == "Total:␣RLM٧٫٤٥␣"

  flip(tab, "Hidden marks")
  expect tab.texts(css(".advice .need")) == ["Arabic digits"]
  expect findings(tab)
    == [`Line 4, character 9: expected "7", but found the Arabic digit "٧" (U+0667).`]
  expect tab.texts(css(".cell.here > *")) == ["٧", "9", "7", "8"]
  tab.click("Both outputs")
  expect tab.texts(css(".listed mark")) == ["٧", "7"]
  expect tab.texts(css(".listed.here samp")) == ["Total:␣‹RLM›٧٫٤٥␣JOD", "Total:␣7.45␣JOD"]
}

test "ignoring line order doesn't excuse a repeated line" {
  tab = open_tab("/")
  inspect(tab, "Yusuf")
  flip(tab, "Line order")
  expect tab.texts(css(".inspector .outcome")) == ["Wrong"]
  expect findings(tab) == ["Line 4, character 1: this line is an extra copy of your line 3."]
  tab.click("Both outputs")
  expect tab.texts(css(".listing h3")) == ["Printed 5 lines", "Expected 4 lines"]
  expect tab.texts(css(".listed.here .line-number")) == ["4"]
}

test "a real mistake shows behind a small slip" {
  tab = open_tab("/")
  inspect(tab, "Nour")
  mistake = `Line 4, character 10: expected "4", but found "5".`
  expect findings(tab) == [`Line 1, character 1: expected "B", but found "b".`, mistake]
  flip(tab, "Letter case")
  expect findings(tab) == [mistake]
}

test "the close-up names each side's own line" {
  tab = open_tab("/")
  tab.type(expected_field, "\nBread!")
  flip(tab, "Blank lines")
  expect tab.texts(css(".side small")) == ["line 1", "line 2"]
}

test "the close-up and the listing give a shape to invisible characters that have no name" {
  tab = open_tab("/")
  tab.type(expected_field, "")
  tab.paste(expected_field, "Bread\u{2800}\u{2003}\u{2060}")
  expect findings(tab)[0]
    == "Line 1, character 7: expected a special character (U+2800), but found \"x\"."
  expect tab.texts(css(".strip.wanted .named")) == ["2800", "2003", "2060", "end"]
  tab.click("Both outputs")
  expect tab.texts(css(".wanted samp")) == ["Bread‹U+2800›‹U+2003›‹U+2060›"]
}

test "a long output is listed around its difference, until all of it is asked for" {
  tab = open_tab("/")
  tab.type(expected_field, "")
  tab.paste(expected_field, "x\n".repeat(40))
  tab.click("Both outputs")
  expect tab.count(css(".wanted .listed")) == 13
  tab.click("Show all 40 lines")
  expect tab.count(css(".wanted .listed")) == 40
}

fn shown_test(tab: BrowserTab) -> Text { tab.texts(css(".test-verdict strong")).join("") }

test "picking a student shows the first test that they fail, and the others can be looked at" {
  tab = open_saved([means()])
  inspect(tab, "Dalia")
  expect shown_test(tab) == "Test 2" and tab.texts(css(".test-input samp")) == ["1␣1␣2"]
  expect findings(tab) == [`Line 1, character 9: expected "3", but found "0".`]
  tab.click(role(:tab, "Test 3: Near miss"))
  expect findings(tab) == [`Line 1, character 8: expected the end of the line, but found ".".`]
  tab.click("Both outputs")
  expect tab.texts(css(".listed samp")) == ["Mean:␣4.0", "Mean:␣4↵"]
  inspect(tab, "Bashir")
  expect shown_test(tab) == "Test 1"
    and tab.texts(css(".advice .need")) == ["Letter case", "Rounding"]
  inspect(tab, "Dalia")
  expect shown_test(tab) == "Test 2"
}

test "a test that lacks an output is passed over, and its student gets no suggestion" {
  tab = open_saved([exercise_with(["a", "b", "c"], [student_with("Lina", [none, "b", "C"])])])
  expect shown_test(tab) == "Test 3" and tab.count(css(".need")) == 0
  tab.click(role(:tab, "Test 1: Not marked"))
  expect tab.texts(css(".test-verdict")) == ["Test 1 has no output from this student yet."]
  expect findings(tab).is_empty()
}
