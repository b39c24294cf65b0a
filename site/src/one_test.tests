// before_tests/ has what the page saved and said for the example class while an exercise held just
// one expected output. Don't write those files again from a later build.
import test_tabs { BrowserTab, open_tab }
import ./helpers { passes }

with test_tabs

const old_workbook: Str = embed "before_tests/workbook.json"
const old_english: Str = embed "before_tests/english.txt"
const old_arabic: Str = embed "before_tests/arabic.txt"

fn open_old() -> BrowserTab {
  tab = open_tab("/")

  // The title tells this from the example that stands in for unreadable data.
  tab.store(:local, "workbook", old_workbook.replace("(example)", "(saved)"))
  tab.reload()
  tab
}

fn is_as_before(tab: BrowserTab) -> Bool {
  for (language, messages) in [("English", old_english), ("العربية", old_arabic)] {
    tab.click(language)
    tab.click("Copy all feedback")
    if tab.copied() != messages.replace("(example)", "(saved)") { return false }
  }

  passes(tab) == "2 of 8 pass"
}

test "a class that was saved before there were tests gets the same marks and messages" {
  expect is_as_before(open_old())
}
