import json
import test_tabs { BrowserTab, css, open_blank_tab, role }
import ./rules/classes { one_output }
import ./rules/exercise { Exercise }
import ./rules/shelf { Entry }

pub const expected_field = "What a correct program prints"

pub const input_field = "Input (optional)"

pub const prompts_field = "Prompts to skip"

pub fn passes(tab: BrowserTab) -> Text { tab.texts(css(".tally p")).join("") }

pub fn flip(tab: BrowserTab, allowance: Str) { tab.click(role(:switch, allowance)) }

pub fn inspect(tab: BrowserTab, name: Str) { tab.click(role(:button, name)) }

pub fn inspected(tab: BrowserTab) -> Text { tab.texts(css("#student-title")).join("") }

pub fn findings(tab: BrowserTab) -> List<Text> { tab.texts(css(".loupe figcaption")) }

pub const output_field = "What their program printed"

pub fn field_for(number: Int) -> Text { "{output_field} for test {number}" }

pub fn names(tab: BrowserTab) -> List<Text> { tab.texts(css("td .row-link")) }

pub fn outcome(tab: BrowserTab) -> Text { tab.texts(css(".inspector .outcome")).join("") }

pub fn paste_over(tab: BrowserTab, field: Str, text: Str) {
  tab.press_in(field, "ctrl+a")
  tab.paste(field, text)
}

// All that's in the browser's storage, or none if it's empty.
pub fn saved(tab: BrowserTab) -> Text? {
  texts = tab.stored_keys(:local).filter_map(key => tab.stored(:local, key))
  if texts.is_empty() { none } else { texts.join("\n") }
}

// The first exercise, as it's stored.
pub fn saved_exercise(tab: BrowserTab) -> Exercise {
  json.decode<Entry>(tab.stored(:local, "exercise/0") else "").exercise
    else panic("it has been deleted")
}

// Opens the page in a browser whose storage has these texts, under their keys.
pub fn open_stored(stored: Map<Text, Text>, browser: Str = "tab") -> BrowserTab {
  tab = open_blank_tab(browser)
  for key, text in stored { tab.store(:local, key, text) }
  tab.visit("/")
  tab
}

// The exercises are saved as the page saves them today. One with id 0 takes the example's place.
pub fn open_saved(exercises: [Exercise]) -> BrowserTab {
  open_stored(
    Map.of(exercises, work => ("exercise/{work.id}", json.encode(Entry { exercise: work })))
  )
}

// Drops text files on the class. Each is given by its name and what it holds.
pub fn drop(tab: BrowserTab, files: [(Text, Text)]) {
  for (name, output) in files { tab.add_file(name, "text/plain", output) }
  tab.drop_files(css(".roster"), files.map(file => file.0))
}

pub fn says_too_long(tab: BrowserTab) -> Bool {
  tab.texts(role(:alert)).any(notice => notice.contains("too long"))
}

pub fn results(tab: BrowserTab) -> List<Text> { tab.texts(css("td .outcome")) }

pub fn tests_passed(tab: BrowserTab) -> List<Text> { tab.texts(css("td .passed")) }

pub fn add_student(tab: BrowserTab, name: Str, output: Str = "5") {
  tab.click("Add student")
  tab.type("Name", name)
  tab.type(output_field, output)
  tab.click("Save")
}

pub fn remove_test(tab: BrowserTab, number: Int) {
  tab.click(role(:tab, "Test {number}"))
  tab.click("Remove this test")
  tab.click("Remove")
}

pub fn pick(tab: BrowserTab, item: Str) {
  tab.click("Exercises")
  tab.click(item)
}

pub fn delete(tab: BrowserTab, title: Str) {
  pick(tab, title)
  pick(tab, "Delete this exercise")
  tab.click("Delete")
}

pub fn titled(id: Int, title: Str, output: Str = "5") -> Exercise {
  Exercise { ..one_output("5", output, name: "Amal"), id, title }
}

pub fn all_stored(tab: BrowserTab) -> Map<Text, Text> {
  Map.of(tab.stored_keys(:local), key => (key, tab.stored(:local, key) else panic("it's listed")))
}

// With one more text, which fills the real storage to its last character.
pub fn filled_up(take stored: Map<Text, Text>) -> Map<Text, Text> {
  used = stored.map((key, text) => key.size + text.size).sum()
  stored["x"] = "x".repeat(5 * 1024 * 1024 - used - 1)
  stored
}

pub fn titles(tab: BrowserTab) -> List<Text> {
  tab.click("Exercises")
  listed = tab.texts(css(`[role="menuitemradio"]`))
  tab.press("escape")
  listed
}

pub fn warns(tab: BrowserTab) -> Bool { tab.screen().contains("Your latest changes aren't saved") }

// Every output that's saved for a student, after the expected output of its test.
pub fn outputs_of(tab: BrowserTab, name: Str) -> List<Text> {
  work = saved_exercise(tab)
  student = work.student(name) else panic("no such student")
  student.outputs.keys()
    .sorted()
    .map(id => "{work.test(id)?.expected else "?"} = {student.outputs[id]}")
}
