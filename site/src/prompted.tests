// Marking a class whose programs print prompts.
import test_tabs { BrowserTab, css, open_tab, role }
import ./feedback/phrases { Language }
import ./helpers {
  findings, flip, inspect, open_saved, outcome, passes, prompts_field, results, tests_passed,
}
import ./rules/classes { exercise_with, prompted, student_with, usual_prompts }

with test_tabs

fn advice(tab: BrowserTab) -> Text { tab.texts(css(".advice")).join("") }

fn has_tip(tab: BrowserTab, name: Str, language: Language) -> Bool {
  inspect(tab, name)
  tab.click(language.label)
  tab.has_text(css(".message"), phrases.prompts_tip.say(language))
}

test "listing the prompts accepts those who print them, until the list is emptied" {
  set_time_limit(120s)
  tab = open_saved([
    exercise_with(
      ["Sum: 12"],
      [
        student_with("Amal", ["Sum: 12"]),
        student_with("Bashir", ["Enter a: Enter b: Sum: 12"]),
        student_with("Dalia", ["Enter a: \nEnter b: \nSum: 12\nPress Enter to exit"]),
      ],
    ),
  ])
  tab.type(prompts_field, usual_prompts.join("\n"))
  if each(false, true) { tab.reload() }
  expect results(tab) == ["Exact", "Accepted", "Accepted"] and passes(tab) == "3 of 3 pass"
  expect tab.texts(css("td .needs")) == List<Text>.filled(3, "None needed")
  for language in Language.all {
    expect not has_tip(tab, "Amal", language)
    expect has_tip(tab, "Bashir", language) and has_tip(tab, "Dalia", language)
  }

  expect advice(tab) == "This passes with no allowances, once the prompts are skipped."
  expect findings(tab).is_empty()
  tab.type(prompts_field, "")
  expect results(tab) == ["Exact", "Wrong", "Wrong"]
}

test "what's left decides the fewest allowances, and what each switch would do" {
  tab = open_saved([
    prompted(
      ["Sum: 12"],
      [
        student_with("Hamza", ["sum: 12\nPress Enter to exit"]),
        student_with("Nour", ["Sum: 13\nPress Enter to exit"]),
      ],
    ),
  ])
  expect results(tab) == ["Near miss", "Wrong"] and tab.texts(css("td .need")) == ["Letter case"]
  expect tab.texts(css("#effect-letter_case")) == ["1 more would pass"]
  inspect(tab, "Nour")
  expect findings(tab) == [`Line 1, character 7: expected "2", but found "3".`]
  flip(tab, "Letter case")
  expect results(tab) == ["Accepted", "Wrong"] and has_tip(tab, "Hamza", :english)
}

test "a test doesn't use a prompt that starts its own expected output, but the others do" {
  tab = open_saved([
    prompted(
      ["Sum: 12", "Enter a: Sum: 0"],
      [
        student_with("Yusuf", ["Enter a: Sum: 12", "Enter a: Sum: 0"]),
        student_with("Zaid", ["Sum: 12", "Sum: 0"]),
      ],
    ),
  ])
  expect results(tab) == ["Accepted", "Wrong"] and tests_passed(tab) == ["2 of 2", "1 of 2"]
  expect tab.is_visible(role(:tab, "Test 1: Accepted"))
    and tab.is_visible(role(:tab, "Test 2: Exact"))
  expect tab.texts(css(".test-verdict"))
    == ["Test 1 needs no allowances, once its prompts are skipped."]
}

test "the class list, the close-up and the listing all point into the original output" {
  lina = student_with("Lina", ["Enter a: a", "Enter a: \nEnter b: B"])
  tab = open_saved([prompted(["a", "b"], [lina])])
  expect tab.texts(css("td .place")) == ["Test 2 Line 2, char. 10"]
  flip(tab, "Letter case")
  expect outcome(tab) == "Accepted" and tab.texts(css(".test-verdict strong")) == ["Test 2"]
  expect tab.texts(css(".cell.here > *")) == ["B", "10", "b", "1"]
  expect tab.is_visible("Its prompts are skipped, but the line and character numbers count them.")
  tab.click("Both outputs")
  expect tab.texts(css(".printed samp")) == ["Enter␣a:␣", "Enter␣b:␣B"]
  expect tab.texts(css(".listed mark")) == ["B", "b"]
}
