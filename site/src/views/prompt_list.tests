import test_tabs { BrowserTab, css, open_tab, role }
import ../helpers { paste_over, prompts_field, saved }

with test_tabs

fn listed(tab: BrowserTab) -> List<Text> { tab.texts(css(".prompts samp")) }

test "the list shows its spaces, ignores blank entries and is saved with its exercise" {
  tab = open_tab("/")
  expect listed(tab).is_empty() and tab.is_visible("None listed, so nothing is skipped.")
  typed = "\nEnter a: \n  \n\u{200F}b\u{A0}\n"
  tab.type(prompts_field, typed)
  expect listed(tab) == ["Enter␣a:␣", "‹RLM›b‹NBSP›"] and tab.value(prompts_field) == typed
  tab.reload()
  expect tab.value(prompts_field) == "Enter a: \n\u{200F}b\u{A0}"
  tab.click("Exercises")
  tab.click("New exercise for the same students")
  expect listed(tab).is_empty() and tab.value(prompts_field) == ""
}

const twenty = List.filled_by(20, at => "{at.zero_pad(2)}😀{"x".repeat(97)}")

test "20 prompts of 100 characters are saved, and one more of either is refused" {
  set_time_limit(120s)
  tab = open_tab("/")
  tab.resize(360, 740)
  tab.paste(prompts_field, twenty.join("\n\n"))
  expect listed(tab) == twenty and tab.texts(role(:alert)).is_empty()
  expect not tab.overflows_horizontally(css("html"))
  before = saved(tab)
  (more, limit) = each(("\ny", "at most 20 prompts"), ("y", "at most 100 characters"))
  tab.paste(prompts_field, more)
  expect tab.has_text(css(".prompts [role=alert]"), limit) and saved(tab) == before
  expect tab.value(prompts_field) == "{twenty.join("\n\n")}{more}" and listed(tab) == twenty
  tab.reload()
  expect tab.value(prompts_field) == twenty.join("\n") and tab.texts(role(:alert)).is_empty()
}

test "the field follows another tab, unless it holds a refused list, which stays with its exercise" {
  (tab, other) = (open_tab("/"), open_tab("/"))
  other.type(prompts_field, "a: ")
  expect tab.value(prompts_field) == "a: "
  long = "x".repeat(101)
  paste_over(tab, prompts_field, long)
  other.type(prompts_field, "b: ")
  expect tab.value(prompts_field) == long and listed(tab) == ["b:␣"]
  if each("shorten", "leave") == "shorten" {
    tab.press("backspace")
    expect other.value(prompts_field) == "x".repeat(100)
  } else {
    tab.click("New exercise")
    expect tab.value(prompts_field) == "" and listed(other) == ["b:␣"]
  }

  expect tab.texts(role(:alert)).is_empty()
}
