// Opening what earlier versions of the page saved, under the key "workbook".
import json
import test_tabs { BrowserTab, open_tab, role }
import ./helpers {
  delete, expected_field, filled_up, flip, names, open_stored, passes, pick, prompts_field,
  remove_test, results, saved_exercise, titled, titles, warns,
}
import ./rules/allowances { Allowances }
import ./rules/classes { means, usual_prompts }
import ./rules/exercise { Exercise }
import ./rules/workbook { Workbook }

with test_tabs

// before_tests/ has what the page saved and said for the example class while an exercise held just
// one expected output. Don't write those files again from a later build.
const old_workbook: Str = embed "before_tests/workbook.json"
const old_english: Str = embed "before_tests/english.txt"
const old_arabic: Str = embed "before_tests/arabic.txt"

// The title tells this from the example that stands in for unreadable data.
const old_storage: Map<Text, Text> =
  Map.of([old_workbook], text => ("workbook", text.replace("(example)", "(saved)")))

// Maryam's brackets used to swap her two numbers round.
fn mended(messages: Str) -> Text { messages.replace("⟦٤⟧:␣١٫٤٠", "⟦٤:␣١٫٤٠⟧") }

fn is_as_before(tab: BrowserTab) -> Bool {
  for (language, messages) in [("English", old_english), ("العربية", old_arabic)] {
    tab.click(language)
    tab.click("Copy all feedback")
    if tab.copied() != mended(messages).replace("(example)", "(saved)") { return false }
  }

  passes(tab) == "2 of 8 pass"
}

test "a class that was saved before there were tests gets the same marks and messages" {
  tab = open_stored(old_storage)
  expect is_as_before(tab) and tab.value(prompts_field) == ""
}

test "a second test leaves that class incomplete, and removing it brings back all as before" {
  tab = open_stored(old_storage)
  tab.click("Add test")
  tab.type(expected_field, "Total: 0.00 JOD")
  expect results(tab) == List<Text>.filled(6, "Incomplete") + ["Wrong", "Wrong"]
  remove_test(tab, 2)
  expect is_as_before(tab)
}

pub fn in_workbook(exercises: List<Exercise>, last_opened: Int = 0) -> Map<Text, Text> {
  var stored = Map<Text, Text>()
  stored["workbook"] = json.encode(Workbook { exercises, last_opened })
  stored
}

test "an exercise leaves the workbook with all that it had, even if the storage was full" {
  work = Exercise {
    ..means(),
    prompts: usual_prompts,
    allowed: Allowances([:rounding]),
    chosen_places: 1,
  }

  stored = in_workbook([work, titled(1, "Other", "x".repeat(300))])
  tab = open_stored(each(stored, filled_up(stored)))
  expect not warns(tab) and names(tab).size == 5
  delete(tab, "Other")
  flip(tab, "Spacing")
  expect saved_exercise(tab) == Exercise { ..work, allowed: Allowances([:rounding, :spacing]) }
  expect json.decode<Workbook>(tab.stored(:local, "workbook") else "").exercises.is_empty()
}

test "an output from before there was a limit on length leaves the workbook whole" {
  set_time_limit(120s)
  work = titled(0, "A", "x".repeat(150_000))
  tab = open_stored(in_workbook([work]))
  expect results(tab) == ["Wrong"] and saved_exercise(tab) == work
}

test "the mentor is told if their saved exercises can't be read" {
  tab = open_tab("/")
  tab.store(:local, "workbook", `{"exercises":5}`)
  tab.reload()
  expect tab.texts(role(:alert)).any(notice => notice.contains("couldn't be read"))
  flip(tab, "Rounding")
  expect tab.texts(role(:alert)).is_empty()
  expect tab.stored(:local, "workbook.unread") == `{"exercises":5}`
}

test "the page opens on the workbook's last opened exercise, until another is picked" {
  tab = open_stored(in_workbook([titled(0, "A"), titled(1, "B"), titled(2, "C")], last_opened: 1))
  expect tab.value("Exercise title") == "B"
  tab.reload()
  expect tab.value("Exercise title") == "B"
  pick(tab, "A")
  tab.reload()
  expect tab.value("Exercise title") == "A"
  delete(tab, "A")
  expect tab.value("Exercise title") == "C"
  tab.reload()
  expect tab.value("Exercise title") == "C" and titles(tab) == ["B", "C"]
}

// A slot keeps a spare copy of any text that loses a field when it's saved again.
test "a workbook that's cut down late leaves no copy of itself behind, to take up room" {
  tab = open_tab("/")
  tab.store(:local, "workbook", `{"exercises":[{"id":0},{"id":1}],"last_opened":0,"next_id":2}`)
  tab.type("Exercise title", "A")
  expect tab.stored_keys(:local) == ["exercise/0", "workbook"]
  expect titles(tab) == ["A", "Untitled exercise"]
}
