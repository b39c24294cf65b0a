import test_tabs { BrowserTab, css, open_tab }
import ../helpers { drop, expected_field, findings, flip, inspect, open_saved, results }
import ../rules/classes { exercise_with }

with test_tabs

// Starts an exercise whose students are called S0, S1 and so on.
fn open_class(expected: Str, outputs: [Text]) -> BrowserTab {
  tab = open_tab("/")
  tab.click("New exercise")
  tab.type(expected_field, expected)
  drop(tab, List.filled_by(outputs.size, at => ("S{at}.txt", outputs[at])))
  tab
}

fn automatic(tab: BrowserTab) -> Text { tab.texts(css("option[value=auto]")).join("") }

test "the wrong kind of division is Wrong on Auto, with Rounding on or off" {
  tab = open_class("Each gets 3", ["Each gets 3.3333333333333335", "Each gets 2.5"])
  if each(false, true) { flip(tab, "Rounding") }
  expect results(tab) == ["Wrong", "Wrong"]
  expect tab.texts(css("#effect-rounding")) == ["Changes no result"]
  expect automatic(tab) == "Auto: same value"
  inspect(tab, "S1")
  expect findings(tab) == [`Line 1, character 11: expected "3", but found "2".`]
  expect tab.has_text(css(".message"), "Your output does not match yet.")
}

test "Auto excuses just the same value for a whole number" {
  tab = open_class("7", ["7.0", "6.999999999999999", "7.00000000004", "7.00000000005", "7.4"])
  expect results(tab) == ["Near miss", "Near miss", "Near miss", "Wrong", "Wrong"]
  expect tab.texts(css("td .need")) == ["Rounding", "Rounding", "Rounding"]
  expect tab.texts(css("#effect-rounding")) == ["3 more would pass"]
  flip(tab, "Rounding")
  expect results(tab) == ["Accepted", "Accepted", "Accepted", "Wrong", "Wrong"]
}

test "a mentor can still pick 0 places, which outlasts a reload" {
  tab = open_class("0", ["-0.0", "-0.4"])
  flip(tab, "Rounding")
  expect results(tab) == ["Accepted", "Wrong"]
  tab.type("Decimal places", "0 places")
  expect results(tab) == ["Accepted", "Accepted"]
  tab.reload()
  expect results(tab) == ["Accepted", "Accepted"] and tab.value("Decimal places") == "0"
}

test "Auto follows an expected number that has decimal places" {
  tab = open_class("7.0", ["7.04"])
  flip(tab, "Rounding")
  expect automatic(tab) == "Auto: 1 place" and results(tab) == ["Accepted"]
  tab.type(expected_field, "7.0000000000")
  expect automatic(tab) == "Auto: 10 places" and results(tab) == ["Wrong"]
}

test "Auto reads \"by test\" just when the tests that count differ" {
  (second, label) = each(("1.33", "by test"), ("4", "by test"), ("7.1", "1 place"), ("", "1 place"))
  expect automatic(open_saved([exercise_with(["2.5", second], [])])) == "Auto: {label}"
}
