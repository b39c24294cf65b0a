import json
import test_tabs { css, open_tab }
import ../helpers { expected_field, findings, inspect, names, output_field, passes, saved }
import ../rules/sample { example }
import ../rules/workbook { Workbook }

with test_tabs

test "each dropped file becomes a student, and one that can't is named" {
  tab = open_tab("/")
  tab.click("New exercise")
  tab.type(expected_field, "a\nb")
  tab.add_file("Lina.txt", "text/plain", "a\r\nb\r\n")
  tab.add_file("lina.py", "text/plain", "print('a')")
  tab.add_file("Omar.txt", "text/plain", "\u{FEFF}a\nb")
  tab.add_file("photo.jpg", "image/jpeg", [0xFF, 0xD8])
  tab.drop_files(css(".roster"), ["Lina.txt", "lina.py", "Omar.txt", "photo.jpg"])
  expect names(tab) == ["Lina", "Omar"] and passes(tab) == "1 of 2 pass"
  expect tab.is_visible("Left out photo.jpg, which couldn't be read as text.")
  expect tab.is_visible("Left out lina.py, since another file is for the same student.")
  endings_note = "Only the line endings differ. A very strict checker may mind that."
  expect tab.is_visible(endings_note)
  inspect(tab, "Omar")
  expect not tab.is_visible(endings_note)
  expect findings(tab)
    == [`Line 1, character 1: expected "a", but found a hidden byte order mark (U+FEFF).`]
}

test "a file replaces a student's output only if the mentor agrees" {
  tab = open_tab("/")
  tab.type(expected_field, "5")
  tab.add_file("amal.txt", "text/plain", "5")
  tab.drop_files(css(".roster"), ["amal.txt"])
  tab.click("Cancel")
  expect passes(tab) == "0 of 8 pass"
  tab.drop_files(css(".roster"), ["amal.txt"])
  tab.click("Replace")
  expect passes(tab) == "1 of 8 pass" and names(tab)[0] == "Amal"
}

test "a file doesn't replace output that the mentor wasn't asked about" {
  (tab, other) = (open_tab("/"), open_tab("/"))
  tab.add_file("Amal.txt", "text/plain", "5")
  tab.add_file("Lina.txt", "text/plain", "5")
  tab.drop_files(css(".roster"), ["Amal.txt", "Lina.txt"])
  other.click("Add student")
  other.type("Name", "Lina")
  other.type(output_field, "pasted")
  other.click("Save")
  tab.click("Replace")
  other.click("Edit")
  expect other.value(output_field) == "pasted"
  expect tab.is_visible("Left out Lina, since the class changed while the files were opening.")
  expect tab.is_visible("Opened 1 output")
}

test "a new student doesn't take the place of one whose file had a blank name" {
  tab = open_tab("/")
  tab.add_file(" ", "text/plain", "5")
  tab.drop_files(css(".roster"), [" "])
  tab.click("Add student")
  tab.type("Name", "Lina")
  tab.click("Save")
  expect passes(tab) == "2 of 10 pass"
}

test "a direction mark in a file's name doesn't make a second student" {
  tab = open_tab("/")
  tab.add_file("\u{200F}Amal.txt", "text/plain", "5")
  tab.drop_files(css(".roster"), ["\u{200F}Amal.txt"])
  expect names(tab).size == 8
  tab.click("Replace")
  tab.click("Edit")
  expect tab.value("Name") == "Amal" and tab.value(output_field) == "5"
}

test "an endless loop's file doesn't stop the rest of the class from being saved" {
  set_time_limit(120s)
  tab = open_tab("/")
  tab.add_file("loop.txt", "text/plain", "Bread x 4: 1.40\n".repeat(400_000))
  tab.add_file("Zaid.txt", "text/plain", "7")
  tab.drop_files(css(".roster"), ["loop.txt", "Zaid.txt"])
  expect not tab.screen().contains("aren't saved")
  tab.reload()
  expect names(tab).has("Zaid") and not names(tab).has("loop")
}

test "files that are too long are named and replace nothing, and the others open as usual" {
  set_time_limit(120s)
  tab = open_tab("/")
  tab.add_file("Amal.txt", "text/plain", "x".repeat(100_001))
  tab.add_file("loop.txt", "text/plain", "Bread x 4: 1.40\n".repeat(400_000))
  tab.add_file("Zaid.txt", "text/plain", "٧".repeat(100_000))
  tab.drop_files(css(".roster"), ["Amal.txt", "loop.txt", "Zaid.txt"])
  expect tab.is_visible("Opened 1 output") and not tab.is_visible("Replace")
  for file in ["Amal.txt", "loop.txt"] {
    expect tab.screen().contains("Left out {file}, which is too long.")
  }

  tab.reload()
  expect names(tab).has("Zaid")
  expect json.decode<Workbook>(saved(tab) else "").exercises[0].students
    == example.students + [Student("Zaid", "٧".repeat(100_000))]
}

test "a 17 MB output is too long, and a large photo isn't blamed on a loop" {
  set_time_limit(120s)
  tab = open_tab("/")
  tab.add_file("loop.txt", "text/plain", "٧".repeat(8_500_000))
  tab.add_file("photo.jpg", "image/jpeg", List.filled(500_000, u8(0xFF)))
  tab.drop_files(css(".roster"), ["loop.txt", "photo.jpg"])
  expect tab.screen().contains("Left out loop.txt, which is too long.")
  expect tab.is_visible("Left out photo.jpg, which couldn't be read as text.")
  expect saved(tab) is none
}
