// before_tests/ has what the page saved and said for the example class while an exercise held just
// one expected output. Don't write those files again from a later build.
import test_tabs { BrowserTab }
import ./helpers { expected_field, open_stored, passes, prompts_field, remove_test, results }

with test_tabs

const old_workbook: Str = embed "before_tests/workbook.json"
const old_english: Str = embed "before_tests/english.txt"
const old_arabic: Str = embed "before_tests/arabic.txt"

// The title tells this from the example that stands in for unreadable data.
const old_storage: Map<Text, Text> =
  Map.of([old_workbook], text => ("workbook", text.replace("(example)", "(saved)")))

// Maryam's brackets used to swap her two numbers round.
fn mended(messages: Str) -> Text { messages.replace("⟦٤⟧:␣١٫٤٠", "⟦٤:␣١٫٤٠⟧") }

fn is_as_before(tab: BrowserTab) -> Bool {
  for (language, messages) in [("English", old_english), ("العربية", old_arabic)] {
    tab.click(language)
    tab.click("Copy all feedback")
    if tab.copied() != mended(messages).replace("(example)", "(saved)") { return false }
  }

  passes(tab) == "2 of 8 pass"
}

test "a class that was saved before there were tests gets the same marks and messages" {
  tab = open_stored(old_storage)
  expect is_as_before(tab) and tab.value(prompts_field) == ""
}

test "a second test leaves that class incomplete, and removing it brings back all as before" {
  tab = open_stored(old_storage)
  tab.click("Add test")
  tab.type(expected_field, "Total: 0.00 JOD")
  expect results(tab) == List<Text>.filled(6, "Incomplete") + ["Wrong", "Wrong"]
  remove_test(tab, 2)
  expect is_as_before(tab)
}
