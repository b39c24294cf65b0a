// Keeping work in the browser: in one tab, then in two at once, and when the storage is full.
import test_tabs { BrowserTab, open_tab, role, wait }
import ./helpers {
  add_student, all_stored, delete, drop, expected_field, filled_up, flip, names, open_saved,
  open_stored, output_field, passes, pick, titled, titles, warns,
}
import ./moving { in_workbook }
import ./rules/sample

with test_tabs

test "each exercise keeps its own outputs and allowances, across a reload" {
  set_time_limit(120s)
  tab = open_tab("/")
  flip(tab, "Arabic digits")
  pick(tab, "New exercise for the same students")
  tab.type("Exercise title", "Sums")
  tab.type(expected_field, "5")
  tab.click("Paste output")
  tab.type(output_field, "٥")
  tab.click("Save and next")
  expect tab.value("Name") == "Bashir" and tab.value(output_field) == ""
  tab.type(output_field, "5")
  tab.click("Save")

  tab.reload()
  expect tab.value("Exercise title") == "Sums" and tab.value(expected_field) == "5"
  expect passes(tab) == "1 of 8 pass"
  pick(tab, sample.example.title)
  expect passes(tab) == "3 of 8 pass" and tab.value(expected_field).starts_with("Bread")
}

test "marking goes on when the browser's storage is full, and the mentor is told" {
  tab = open_tab("/")
  tab.set_storage_full(true)
  flip(tab, "Rounding")
  expect passes(tab) == "3 of 8 pass"
  expect tab.texts(role(:alert)).any(notice => notice.contains("save"))
}

test "the page says that work is saved only while it is" {
  tab = open_tab("/")
  tab.set_storage_full(true)
  flip(tab, "Rounding")
  tab.click("Dismiss")
  expect not tab.screen().contains("Your work is saved")
  expect tab.texts(role(:alert)).any(notice => notice.contains("aren't saved"))
  tab.set_storage_full(false)
  flip(tab, "Spacing")
  expect tab.screen().contains("Your work is saved") and tab.texts(role(:alert)).is_empty()
}

test "after Save, a reload asks first just when the browser couldn't store it" {
  tab = open_tab("/")
  is_full = each(false, true)
  tab.set_storage_full(is_full)
  tab.click("Edit")
  tab.type(output_field, "5")
  tab.click("Save")
  tab.reload()
  expect tab.browser_messages().has("Leave site?") == is_full
}

test "one exercise that can't be read is reported and left alone, and the others open" {
  tab = open_tab("/")
  tab.store(:local, "exercise/7", `{"exercise":5}`)
  flip(tab, "Rounding")
  expect tab.texts(role(:alert)) == ["A saved exercise couldn't be read, so it isn't listed."]
  expect passes(tab) == "3 of 8 pass" and tab.stored(:local, "exercise/7") == `{"exercise":5}`
}

test "two tabs keep each other's changes, and each stays on its own exercise" {
  (tab, other) = (open_tab("/"), open_tab("/"))
  tab.click("Add student")
  tab.type("Name", "Lina")
  flip(other, "Rounding")
  other.click("New exercise")
  tab.click("Save")
  expect passes(tab) == "3 of 9 pass" and names(other).is_empty()
}

// The storage is full, however these exercises were saved. If that was in the old workbook, it
// filled either before they could leave it, or after.
fn open_full(exercises: List<Exercise>) -> BrowserTab {
  history = each("saved today", "moved", "never moved")
  if history == "never moved" { return open_stored(filled_up(in_workbook(exercises))) }
  tab = if history == "moved" { open_stored(in_workbook(exercises)) } else { open_saved(exercises) }
  tab.store(:local, "x", filled_up(all_stored(tab))["x"])
  tab
}

// A busy tab goes by the storage as it last saw it, and its writes land on top of the other tab's.
// So it's played by a browser of its own, whose writes are copied over afterward.
fn while_busy(tab: BrowserTab, busy_steps: fn(BrowserTab), steps: fn(BrowserTab)) {
  seen = all_stored(tab)
  busy = open_stored(seen, browser: "busy")
  steps(tab)
  busy_steps(busy)
  for key in seen.keys() + busy.stored_keys(:local) {
    text = busy.stored(:local, key)
    if text != seen.get(key) { tab.store(:local, key, text) }
  }
}

test "a student who's saved while another tab is busy with its switches is kept" {
  set_time_limit(120s)
  switches = ["Spacing", "Blank lines", "Rounding", "Line order"]
  tab = open_saved([titled(0, "Numbers"), titled(1, "Sums")])
  pick(tab, "Sums")
  while_busy(
    tab,
    busy => {
      pick(busy, "Numbers")
      for label in switches { flip(busy, label) }
    },
    other => add_student(other, "Zubaida"),
  )
  for _ in 0..2 {
    pick(tab, "Sums")
    expect names(tab) == ["Amal", "Zubaida"]
    pick(tab, "Numbers")
    expect switches.all(label => tab.is_checked(role(:switch, label)))
    tab.reload()
  }
}

test "a tab whose save failed saves once there's room, though another tab opened an exercise" {
  set_time_limit(120s)
  tab = open_full([titled(0, "Sums"), titled(1, "Large", "x".repeat(9000)), titled(2, "Other")])
  drop(tab, [("Zubaida.txt", "z".repeat(2000))])
  expect warns(tab)
  pick(open_tab("/"), "Other")
  delete(tab, "Large")
  pick(tab, "Sums")
  add_student(tab, "Lina")
  expect not warns(tab)
  fresh = open_tab("/")
  expect names(fresh) == ["Amal", "Lina", "Zubaida"] and titles(fresh) == ["Sums", "Other"]
}

// Each exercise as a new tab shows it.
fn all_kept() -> List<Text> {
  tab = open_tab("/")
  var kept = List<Text>()
  for title in titles(tab).sorted() {
    pick(tab, title)
    kept.push("{title}: {names(tab).join(" ")}")
  }

  kept
}

type Deed = opens | adds_a_student | deletes | starts_another

fn carry_out(tab: BrowserTab, deed: Deed, title: Str) {
  match deed {
    :opens => pick(tab, title)
    :adds_a_student => {
      pick(tab, title)
      drop(tab, [("Lina.txt", "5")])
    }
    :deletes => delete(tab, title)
    :starts_another => {
      tab.click("New exercise")
      tab.paste("Exercise title", "{title}2")
    }
  }
}

fn left_by(deed: Deed, title: Str) -> List<Text> {
  match deed {
    :opens => ["{title}: Amal"]
    :adds_a_student => ["{title}: Amal Lina"]
    :deletes => []
    :starts_another => ["{title}: Amal", "{title}2: "]
  }
}

test "whatever two tabs do to different exercises at the same moment, both are kept" {
  set_time_limit(120s)
  late = Deed.all[each(0..Deed.all.size)]
  early = each(Deed.adds_a_student, Deed.deletes, Deed.starts_another)
  tab = open_saved([titled(0, "A"), titled(1, "B"), titled(2, "C")])
  while_busy(tab, busy => carry_out(busy, late, "A"), other => carry_out(other, early, "B"))
  expect all_kept() == left_by(late, "A") + left_by(early, "B") + ["C: Amal"]
}

test "whichever tab makes room, and however, all that was waiting is saved and nothing is undone" {
  set_time_limit(120s)
  tab = open_full([titled(0, "A", "a".repeat(20_000)), titled(1, "B", "b".repeat(9000))])
  other = open_tab("/")
  drop(tab, [("Zubaida.txt", "z".repeat(2000))])
  pick(other, "B")
  expect warns(tab)

  (maker, is_deleted) = (each(tab, other), each(true, false))
  if is_deleted {
    delete(maker, "B")
  } else {
    pick(maker, "B")
    maker.click("Remove Amal")
  }

  expect not warns(tab) and not warns(other)
  expect all_kept() == if is_deleted { ["A: Amal Zubaida"] } else { ["A: Amal Zubaida", "B: "] }
}

test "a save that fails leaves what was stored as it was" {
  tab = open_full([titled(0, "A", "a".repeat(9000))])
  before = all_stored(tab)
  drop(tab, [("Zubaida.txt", "z".repeat(2000))])
  expect warns(tab) and all_stored(tab).all((key, text) => before.get(key) == text)
  expect all_kept() == ["A: Amal"]
}

test "a busy tab that starts an exercise leaves the example as another tab saved it" {
  tab = open_tab("/")
  while_busy(tab, busy => busy.click("New exercise"), other => other.click("Remove Amal"))
  expect all_kept() == [
    "Market receipt (example): Bashir Dalia Hamza Idris Maryam Nour Yusuf",
    "Untitled exercise: ",
  ]
}

test "of two changes to one exercise at the same moment, the later save is kept" {
  tab = open_saved([titled(0, "A")])
  while_busy(
    tab,
    busy => drop(busy, [("Lina.txt", "5")]),
    other => drop(other, [("Omar.txt", "5")]),
  )
  expect all_kept() == ["A: Amal Lina"]
}

// Chromium does this to a busy tab's write, if another tab has taken the room. slow/tight_room.mjs
// has it happen for real.
test "a save that the browser undoes without a word is made again, with a warning until it holds" {
  (tab, other) = (open_saved([titled(0, "A"), titled(1, "B")]), open_tab("/"))
  if each(false, true) { flip(tab, "Spacing") }
  before = tab.stored(:local, "exercise/0")
  carry_out(other, :adds_a_student, "B")
  drop(tab, [("Lina.txt", "5")])
  for _ in 0..4 {
    tab.store(:local, "exercise/0", before, is_heard: false)
    wait(1s)
    expect warns(tab)
  }

  wait(2s)
  expect not warns(tab) and all_kept() == ["A: Amal Lina", "B: Amal Lina"]
}
