import test_tabs { BrowserTab, css, open_tab, role }
import ../helpers {
  drop, expected_field, findings, inspect, names, open_saved, output_field, outputs_of, passes,
  remove_test, results, saved, saved_exercise, tests_passed,
}
import ../rules/classes { exercise_with, means }
import ../rules/exercise { Student }
import ../rules/sample { example }

with test_tabs

const notice = ".toast[data-kind=warning]"

// A line break comes back as a space.
fn notices(tab: BrowserTab) -> List<Text> { tab.texts(css("{notice} > span")) }

test "each dropped file becomes a student, and one that can't is named" {
  tab = open_tab("/")
  tab.click("New exercise")
  tab.type(expected_field, "a\nb")
  tab.add_file("Lina.txt", "text/plain", "a\r\nb\r\n")
  tab.add_file("lina.py", "text/plain", "print('a')")
  tab.add_file("Omar.txt", "text/plain", "\u{FEFF}a\nb")
  tab.add_file("photo.jpg", "image/jpeg", [0xFF, 0xD8])
  tab.drop_files(css(".roster"), ["Lina.txt", "lina.py", "Omar.txt", "photo.jpg"])
  expect names(tab) == ["Lina", "Omar"] and passes(tab) == "1 of 2 pass"
  expect notices(tab) == [
    "Left out lina.py, since another file is for the same student. "
      + "Left out photo.jpg, which couldn't be read as text.",
  ]
  tab.click(css("{notice} button"))
  endings_note = "Only the line endings differ. A very strict checker may mind that."
  expect tab.is_visible(endings_note)
  inspect(tab, "Omar")
  expect not tab.is_visible(endings_note)
  expect findings(tab)
    == [`Line 1, character 1: expected "a", but found a hidden byte order mark (U+FEFF).`]
}

test "a file replaces a student's output only if the mentor agrees" {
  tab = open_tab("/")
  tab.type(expected_field, "5")
  drop(tab, [("amal.txt", "5")])
  tab.click("Cancel")
  expect passes(tab) == "0 of 8 pass"
  drop(tab, [("amal.txt", "5")])
  tab.click("Replace")
  expect passes(tab) == "1 of 8 pass" and names(tab)[0] == "Amal"
}

test "a file doesn't replace output that the mentor wasn't asked about" {
  (tab, other) = (open_tab("/"), open_tab("/"))
  drop(tab, [("Amal.txt", "5"), ("Lina.txt", "5")])
  other.click("Add student")
  other.type("Name", "Lina")
  other.type(output_field, "pasted")
  other.click("Save")
  tab.click("Replace")
  other.click("Edit")
  expect other.value(output_field) == "pasted"
  expect tab.is_visible("Left out Lina.txt, since the class changed while the files were opening.")
  expect tab.is_visible("Opened 1 output")
}

test "a new student doesn't take the place of one whose file had a blank name" {
  tab = open_tab("/")
  drop(tab, [(" ", "5")])
  tab.click("Add student")
  tab.type("Name", "Lina")
  tab.click("Save")
  expect passes(tab) == "2 of 10 pass"
}

test "a direction mark in a file's name doesn't make a second student" {
  tab = open_tab("/")
  drop(tab, [("\u{200F}Amal.txt", "5")])
  expect names(tab).size == 8
  tab.click("Replace")
  tab.click("Edit")
  expect tab.value("Name") == "Amal" and tab.value(output_field) == "5"
}

test "an endless loop's file doesn't stop the rest of the class from being saved" {
  set_time_limit(120s)
  tab = open_tab("/")
  drop(tab, [("loop.txt", "Bread x 4: 1.40\n".repeat(400_000)), ("Zaid.txt", "7")])
  expect not tab.screen().contains("aren't saved")
  tab.reload()
  expect names(tab).has("Zaid") and not names(tab).has("loop")
}

test "files that are too long are named and replace nothing, and the others open as usual" {
  set_time_limit(120s)
  tab = open_tab("/")
  drop(tab, [
    ("Amal.txt", "x".repeat(100_001)),
    ("loop.txt", "Bread x 4: 1.40\n".repeat(400_000)),
    ("Zaid.txt", "٧".repeat(100_000)),
  ])
  expect tab.is_visible("Opened 1 output") and not tab.is_visible("Replace")
  expect notices(tab)
    == ["Left out 2 files, which are too long. {length.advice} Amal.txt, loop.txt"]
  tab.reload()
  expect names(tab).has("Zaid")
  zaid = Student {
    name: "Zaid",
    outputs: Map.of(example.tests, it => (it.id, "٧".repeat(100_000))),
  }

  expect saved_exercise(tab).students == example.students + [zaid]
}

test "a 17 MB output is too long, and a large photo isn't blamed on a loop" {
  set_time_limit(120s)
  tab = open_tab("/")
  tab.add_file("loop.txt", "text/plain", "٧".repeat(8_500_000))
  tab.add_file("photo.jpg", "image/jpeg", List.filled(500_000, u8(0xFF)))
  tab.drop_files(css(".roster"), ["loop.txt", "photo.jpg"])
  expect notices(tab) == [
    "Left out loop.txt, which is too long. {length.advice} "
      + "Left out photo.jpg, which couldn't be read as text.",
  ]
  expect saved(tab) is none
}

test "each file goes to its own test, and one question covers the whole drop" {
  set_time_limit(120s)
  tab = open_saved([means()])
  drop(tab, [
    ("hamza.3.txt", "Mean: 4"), ("Dalia.2.txt", "Mean: 1.33"), ("Idris.txt", "Mean: 2.5"),
    ("Idris.2.txt", "x".repeat(100_001)), ("Idris.3.txt", "Mean: 4"), ("Zaid.4.txt", "Mean: 4"),
  ])
  expect tab.is_visible("You already have output from Dalia (test 2).")
  tab.click("Replace")
  expect notices(tab) == [
    "Left out Idris.2.txt, which is too long. {length.advice} "
      + "Left out Zaid.4.txt, since there's no test with that number.",
  ]
  expect tab.is_visible("Opened 4 outputs")
  if each(false, true) { tab.reload() }
  expect names(tab) == ["Amal", "Bashir", "Dalia", "Hamza", "Idris"]
  expect results(tab) == ["Exact", "Near miss", "Near miss", "Exact", "Incomplete"]
  expect tests_passed(tab) == ["3 of 3", "0 of 3", "2 of 3", "3 of 3", "2 of 3"]
}

test "a file with no number is for the test that's showing, whichever student is picked" {
  tab = open_saved([means()])
  tab.click(role(:tab, "Test 3"))
  inspect(tab, "Dalia")
  expect tab.has_text(css(".file-names"), "no number is for test 3")
  drop(tab, [("Lina.txt", "Mean: 4"), ("lina.3.txt", "oops"), ("LINA.1.txt", "Mean: 2.5")])
  expect tab.is_visible("Left out lina.3.txt, since another file is for the same student and test.")
  expect names(tab)[5..] == ["Lina"] and tests_passed(tab)[5] == "2 of 3"
}

test "only a file's last extension is taken off, and each underscore is a space of its own" {
  tab = open_saved([exercise_with(["7", "8"], [])])
  files: List<Text> = ["amal_haddad.1.txt", "amal__haddad.1.txt", "amal_haddad.2.txt.txt", "omar.2"]
  drop(tab, files.map(name => (name, "7")))
  expect saved_exercise(tab).students.map(student => student.name)
    == ["amal haddad", "amal  haddad", "amal haddad.2.txt", "omar"]
  expect results(tab) == List<Text>.filled(4, "Incomplete")
  expect tests_passed(tab) == List<Text>.filled(4, "1 of 2")
}

test "the question names each student and test, and Cancel keeps them all" {
  tab = open_saved([means()])
  before = saved(tab)
  drop(tab, [("Amal.txt", ""), ("Amal.3.txt", ""), ("Hamza.2.txt", ""), ("Hamza.3.txt", "")])
  expect tab.is_visible(
    "You already have output from Amal (test 1), Amal (test 3), Hamza (test 2)."
  )
  tab.click("Cancel")
  expect saved(tab) == before
}

test "one notice names all of a drop's left-out files, fits a phone and closes with one click" {
  set_time_limit(120s)
  tab = open_tab("/")
  tab.resize(360, 640)
  tab.click("New exercise")
  strays = List.filled_by(30, at => "student_number_{at}.2.txt")
  files = List.filled_by(30, at => "student_number_{at}.1.txt") + strays
  drop(tab, files.map(name => (name, "7")) + [("loop.txt", "x".repeat(100_001))])
  expect tab.is_visible("Opened 30 outputs") and names(tab).size == 30
  expect notices(tab) == [
    "Left out loop.txt, which is too long. {length.advice} "
      + "Left out 30 files, since there's no test with their number. {strays.join(", ")}",
  ]
  expect is_on_phone(tab, notice) and not tab.overflows_horizontally(css("{notice} > span"))
  tab.click(css("{notice} button"))
  expect notices(tab).is_empty()
}

fn is_on_phone(tab: BrowserTab, selector: Str) -> Bool {
  box = tab.bounding_box(css(selector))
  box.x >= 0.0 and box.y >= 0.0 and box.x + box.width <= 360.0 and box.y + box.height <= 640.0
}

test "a notice stays on a phone's screen, however long the files' names are" {
  tab = open_tab("/")
  tab.resize(360, 640)
  drop(tab, List.filled_by(30, at => ("{"x".repeat(200)}{at}.2.txt", "7")))
  expect is_on_phone(tab, notice) and not tab.overflows_horizontally(css("{notice} > span"))
}

test "the notice comes whatever the answer, and takes in files that the class's changes left out" {
  (tab, other) = (open_tab("/"), open_tab("/"))
  drop(tab, [("Amal.txt", "5"), ("Zaid.2.txt", "5")])
  other.click("Edit")
  other.type(output_field, "pasted")
  other.click("Save")
  answer = each("Cancel", "Replace")
  tab.click(answer)
  stray = "Left out Zaid.2.txt, since there's no test with that number."
  late = "Left out Amal.txt, since the class changed while the files were opening."
  expect notices(tab) == [if answer == "Cancel" { stray } else { "{stray} {late}" }]
}

test "files stay with their tests when another tab removes one while the question is open" {
  (tab, other) = (open_saved([means()]), open_tab("/"))
  files: List<Text> = ["Dalia.txt", "Dalia.2.txt", "Idris.3.txt"]
  drop(tab, files.map(name => (name, name)))
  remove_test(other, 1)
  tab.click("Replace")
  expect outputs_of(tab, "Dalia") == ["Mean: 1.33 = Dalia.2.txt", "Mean: 4 = Mean: 4.0"]
  expect outputs_of(tab, "Idris") == ["Mean: 4 = Idris.3.txt"]
  expect tab.screen().contains("Left out Dalia.txt, since the class changed")
}
