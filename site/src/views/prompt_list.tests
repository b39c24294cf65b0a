import test_tabs { BrowserTab, css, open_tab, role }
import ../feedback/phrases { Language }
import ../helpers {
  findings, flip, inspect, open_saved, outcome, passes, paste_over, prompts_field, results, saved,
  tests_passed,
}
import ../rules/classes { exercise_with, prompted, student_with, usual_prompts }

with test_tabs

fn listed(tab: BrowserTab) -> List<Text> { tab.texts(css(".prompts samp")) }

test "the list shows its spaces, ignores blank entries and is saved with its exercise" {
  tab = open_tab("/")
  expect listed(tab).is_empty() and tab.is_visible("None listed, so nothing is skipped.")
  typed = "\nEnter a: \n  \n\u{200F}b\u{A0}\n"
  tab.type(prompts_field, typed)
  expect listed(tab) == ["Enter␣a:␣", "‹RLM›b‹NBSP›"] and tab.value(prompts_field) == typed
  tab.reload()
  expect tab.value(prompts_field) == "Enter a: \n\u{200F}b\u{A0}"
  tab.click("Exercises")
  tab.click("New exercise for the same students")
  expect listed(tab).is_empty() and tab.value(prompts_field) == ""
}

const twenty = List.filled_by(20, at => "{at.zero_pad(2)}😀{"x".repeat(97)}")

test "20 prompts of 100 characters are saved, and one more of either is refused" {
  set_time_limit(120s)
  tab = open_tab("/")
  tab.resize(360, 740)
  tab.paste(prompts_field, twenty.join("\n\n"))
  expect listed(tab) == twenty and tab.texts(role(:alert)).is_empty()
  expect not tab.overflows_horizontally(css("html"))
  before = saved(tab)
  (more, limit) = each(("\ny", "at most 20 prompts"), ("y", "at most 100 characters"))
  tab.paste(prompts_field, more)
  expect tab.has_text(css(".prompts [role=alert]"), limit) and saved(tab) == before
  expect tab.value(prompts_field) == "{twenty.join("\n\n")}{more}" and listed(tab) == twenty
  tab.reload()
  expect tab.value(prompts_field) == twenty.join("\n") and tab.texts(role(:alert)).is_empty()
}

test "the field follows another tab, unless it holds a refused list, which stays with its exercise" {
  (tab, other) = (open_tab("/"), open_tab("/"))
  other.type(prompts_field, "a: ")
  expect tab.value(prompts_field) == "a: "
  long = "x".repeat(101)
  paste_over(tab, prompts_field, long)
  other.type(prompts_field, "b: ")
  expect tab.value(prompts_field) == long and listed(tab) == ["b:␣"]
  if each("shorten", "leave") == "shorten" {
    tab.press("backspace")
    expect other.value(prompts_field) == "x".repeat(100)
  } else {
    tab.click("New exercise")
    expect tab.value(prompts_field) == "" and listed(other) == ["b:␣"]
  }

  expect tab.texts(role(:alert)).is_empty()
}

fn advice(tab: BrowserTab) -> Text { tab.texts(css(".advice")).join("") }

fn has_tip(tab: BrowserTab, name: Str, language: Language) -> Bool {
  inspect(tab, name)
  tab.click(language.label)
  tab.has_text(css(".message"), phrases.prompts_tip.say(language))
}

test "listing the prompts accepts those who print them, until the list is emptied" {
  set_time_limit(120s)
  tab = open_saved([
    exercise_with(
      ["Sum: 12"],
      [
        student_with("Amal", ["Sum: 12"]),
        student_with("Bashir", ["Enter a: Enter b: Sum: 12"]),
        student_with("Dalia", ["Enter a: \nEnter b: \nSum: 12\nPress Enter to exit"]),
      ],
    ),
  ])
  tab.type(prompts_field, usual_prompts.join("\n"))
  if each(false, true) { tab.reload() }
  expect results(tab) == ["Exact", "Accepted", "Accepted"] and passes(tab) == "3 of 3 pass"
  expect tab.texts(css("td .needs")) == List<Text>.filled(3, "None needed")
  for language in Language.all {
    expect not has_tip(tab, "Amal", language)
    expect has_tip(tab, "Bashir", language) and has_tip(tab, "Dalia", language)
  }

  expect advice(tab) == "This passes with no allowances, once the prompts are skipped."
  expect findings(tab).is_empty()
  tab.type(prompts_field, "")
  expect results(tab) == ["Exact", "Wrong", "Wrong"]
}

test "what's left decides the fewest allowances, and what each switch would do" {
  tab = open_saved([
    prompted(
      ["Sum: 12"],
      [
        student_with("Hamza", ["sum: 12\nPress Enter to exit"]),
        student_with("Nour", ["Sum: 13\nPress Enter to exit"]),
      ],
    ),
  ])
  expect results(tab) == ["Near miss", "Wrong"] and tab.texts(css("td .need")) == ["Letter case"]
  expect tab.texts(css("#effect-letter_case")) == ["1 more would pass"]
  inspect(tab, "Nour")
  expect findings(tab) == [`Line 1, character 7: expected "2", but found "3".`]
  flip(tab, "Letter case")
  expect results(tab) == ["Accepted", "Wrong"] and has_tip(tab, "Hamza", :english)
}

test "a test doesn't use a prompt that starts its own expected output, but the others do" {
  tab = open_saved([
    prompted(
      ["Sum: 12", "Enter a: Sum: 0"],
      [
        student_with("Yusuf", ["Enter a: Sum: 12", "Enter a: Sum: 0"]),
        student_with("Zaid", ["Sum: 12", "Sum: 0"]),
      ],
    ),
  ])
  expect results(tab) == ["Accepted", "Wrong"] and tests_passed(tab) == ["2 of 2", "1 of 2"]
  expect tab.is_visible(role(:tab, "Test 1: Accepted"))
    and tab.is_visible(role(:tab, "Test 2: Exact"))
  expect tab.texts(css(".test-verdict"))
    == ["Test 1 needs no allowances, once its prompts are skipped."]
}

test "the class list, the close-up and the listing all point into the original output" {
  lina = student_with("Lina", ["Enter a: a", "Enter a: \nEnter b: B"])
  tab = open_saved([prompted(["a", "b"], [lina])])
  expect tab.texts(css("td .place")) == ["Test 2 Line 2, char. 10"]
  flip(tab, "Letter case")
  expect outcome(tab) == "Accepted" and tab.texts(css(".test-verdict strong")) == ["Test 2"]
  expect tab.texts(css(".cell.here > *")) == ["B", "10", "b", "1"]
  expect tab.is_visible("Its prompts are skipped, but the line and character numbers count them.")
  tab.click("Both outputs")
  expect tab.texts(css(".printed samp")) == ["Enter␣a:␣", "Enter␣b:␣B"]
  expect tab.texts(css(".listed mark")) == ["B", "b"]
}
