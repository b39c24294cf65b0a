import test_tabs { css, open_tab, role }
import ../helpers { drop, expected_field, flip, inspect, open_saved }
import ../rules/classes { means }
import ../rules/exercise { Exercise }
import ../rules/sample { example }

with test_tabs

test "what's copied is the chosen student's feedback, in the chosen language" {
  tab = open_tab("/")
  inspect(tab, "Hamza")
  tab.click("Copy feedback")
  english = tab.copied() else ""
  expect english.starts_with("Hello Hamza,")
  expect english.contains(`Line 1, character 15: expected "0", but found the end of the line.`)
  expect tab.texts(css(".message"))[0].words().list() == english.words().list()

  tab.click("العربية")
  tab.click("Copy feedback")
  expect (tab.copied() else "").contains("السطر 1، الحرف 15")
}

test "a student is ticked once their feedback is copied, until it changes" {
  tab = open_tab("/")
  tab.click("Copy feedback")
  expect tab.count(css(".copied")) == 1
  tab.click("Copy all feedback")
  expect (tab.copied() else "").count("Hello ") == 8
  expect tab.count(css(".copied")) == 8
  flip(tab, "Rounding")
  expect tab.texts(css("td:not(:has(.copied)) .row-link")) == ["Hamza"]
}

test "with several tests, each student who has been marked still gets one message" {
  tab = open_saved([means()])
  tab.click("Copy all feedback")
  expect (tab.copied() else "").lines().filter(line => line.starts_with("Hello"))
    == ["Hello Amal,", "Hello Bashir,", "Hello Dalia,", "Hello Hamza,"]
}

test "a tick belongs to its exercise, even if another has the very same feedback" {
  tab = open_tab("/")
  for _ in 0..2 {
    tab.click("New exercise")
    tab.type(expected_field, "5")
    drop(tab, [("Lina.txt", "5")])
    expect tab.count(css(".copied")) == 0
    tab.click("Copy feedback")
    expect tab.count(css(".copied")) == 1
  }
}

test "nothing that's done in one exercise shows in its twin" {
  set_time_limit(120s)
  tab = open_saved([example, Exercise { ..example, id: 1 }])
  untouched = tab.texts(css("main"))
  tab.click(
    each("Copy feedback", "Copy all feedback", role(:button, "Nour"), role(:switch, "Rounding"))
  )
  tab.click("Exercises")
  tab.click(css(`[role="menuitemradio"][aria-checked="false"]`))
  expect tab.texts(css("main")) == untouched and tab.count(css(".copied")) == 0
}
