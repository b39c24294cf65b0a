import test_tabs { css, open_tab }
import ../helpers { flip, inspect }

with test_tabs

test "what's copied is the chosen student's feedback, in the chosen language" {
  tab = open_tab("/")
  inspect(tab, "Hamza")
  tab.click("Copy feedback")
  english = tab.copied() else ""
  expect english.starts_with("Hello Hamza,")
  expect english.contains(`Line 1, character 15: expected "0", but found the end of the line.`)
  expect tab.texts(css(".message"))[0].words().list() == english.words().list()

  tab.click("العربية")
  tab.click("Copy feedback")
  expect (tab.copied() else "").contains("السطر 1، الحرف 15")
}

test "a student is ticked once their feedback is copied, until it changes" {
  tab = open_tab("/")
  tab.click("Copy feedback")
  expect tab.count(css(".copied")) == 1
  tab.click("Copy all feedback")
  expect (tab.copied() else "").count("Hello ") == 8
  expect tab.count(css(".copied")) == 8
  flip(tab, "Rounding")
  expect tab.texts(css("td:not(:has(.copied)) .row-link")) == ["Hamza"]
}
