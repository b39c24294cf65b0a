import json
import test_tabs { BrowserTab, css, open_tab, role }
import ./rules/exercise { Exercise }
import ./rules/shelf { Entry }
import ./rules/workbook { Workbook }

pub const expected_field = "What a correct program prints"

pub const input_field = "Input (optional)"

pub const prompts_field = "Prompts to skip"

pub fn passes(tab: BrowserTab) -> Text { tab.texts(css(".tally p")).join("") }

pub fn flip(tab: BrowserTab, allowance: Str) { tab.click(role(:switch, allowance)) }

pub fn inspect(tab: BrowserTab, name: Str) { tab.click(role(:button, name)) }

pub fn inspected(tab: BrowserTab) -> Text { tab.texts(css("#student-title")).join("") }

pub fn findings(tab: BrowserTab) -> List<Text> { tab.texts(css(".loupe figcaption")) }

pub const output_field = "What their program printed"

pub fn field_for(number: Int) -> Text { "{output_field} for test {number}" }

pub fn names(tab: BrowserTab) -> List<Text> { tab.texts(css("td .row-link")) }

pub fn outcome(tab: BrowserTab) -> Text { tab.texts(css(".inspector .outcome")).join("") }

pub fn paste_over(tab: BrowserTab, field: Str, text: Str) {
  tab.press_in(field, "ctrl+a")
  tab.paste(field, text)
}

// All that's in the browser's storage, or none if it's empty.
pub fn saved(tab: BrowserTab) -> Text? {
  texts = tab.stored_keys(:local).filter_map(key => tab.stored(:local, key))
  if texts.is_empty() { none } else { texts.join("\n") }
}

// The first exercise, as it's stored.
pub fn saved_exercise(tab: BrowserTab) -> Exercise {
  json.decode<Entry>(tab.stored(:local, "exercise/0") else "").exercise
    else panic("it has been deleted")
}

pub fn open_saved(work: Exercise) -> BrowserTab {
  tab = open_tab("/")
  tab.store(:local, "workbook", json.encode(Workbook { exercises: [work] }))
  tab.reload()
  tab
}

pub fn says_too_long(tab: BrowserTab) -> Bool {
  tab.texts(role(:alert)).any(notice => notice.contains("too long"))
}

pub fn results(tab: BrowserTab) -> List<Text> { tab.texts(css("td .outcome")) }

pub fn tests_passed(tab: BrowserTab) -> List<Text> { tab.texts(css("td .passed")) }

pub fn remove_test(tab: BrowserTab, number: Int) {
  tab.click(role(:tab, "Test {number}"))
  tab.click("Remove this test")
  tab.click("Remove")
}

pub fn pick(tab: BrowserTab, item: Str) {
  tab.click("Exercises")
  tab.click(item)
}

pub fn delete(tab: BrowserTab, title: Str) {
  pick(tab, title)
  pick(tab, "Delete this exercise")
  tab.click("Delete")
}
