import ../rules/allowances { Allowances }
import ../rules/characters
import ../rules/exercise { Student }
import ../rules/helpers { Piece, Slip, attempt_at, output_of }
import ../rules/sample { example }

fn message(work: Exercise, name: Str, language: Language = :english) -> Text {
  mark = marking.mark_class(work)[work.position_of(name) else panic("no such student")]
  write(work, mark, language) else ""
}

fn problem(expected: Str, actual: Str) -> Text {
  work = Exercise { expected, students: [Student { name: "Lina", output: actual }] }
  message(work, "Lina").lines()[4]
}

test "a hidden mark is named, shown and placed" {
  expect message(example, "Amal") == """
    Hello Amal,
    Exercise: Market receipt (example)

    Nearly there! Your answer differs only in how it is printed.

    Line 4, character 8: expected "7", but found a hidden right-to-left mark (U+200F).
    Your line:
    Total:␣⟦‹RLM›⟧٧٫٤٥␣JOD
    Expected:
    Total:␣⟦7⟧.45␣JOD
    Tip: hidden marks often come with copied text. Delete that text and type it again.

    The place is inside ⟦ ⟧. Each ␣ is a space.
    """
}

test "a real mistake is reported even if a small slip comes first, but never twice" {
  expect message(example, "Nour").lines().filter(line => line.starts_with("Line")) == [
    `Line 1, character 1: expected "B", but found "b".`,
    `Line 4, character 10: expected "4", but found "5".`,
  ]
  expect message(example, "Yusuf").lines().filter(line => line.starts_with("Line"))
    == ["Line 4, character 1: this line is an extra copy of your line 3."]
}

test "an accepted student learns what a strict check would say" {
  said = message(example, "Dalia")
  expect said.contains("is accepted")
  expect said.contains("Line 1, character 16: expected the end of the line, but found a space.")
  expect message(example, "Bashir").ends_with("matches the expected output. Well done!")
}

test "Arabic feedback points to the same place" {
  said = message(example, "Maryam", :arabic).lines().map(line => "{line}")
  expect said.has(`السطر 1، الحرف 9: المتوقع "4"، لكن الموجود الرقم المشرقي "٤" (U+0664).`)
  expect said.has("Bread␣x␣⟦٤⟧:␣١٫٤٠")
}

expect problem("a\nb", "a") == "Line 2, character 1: a line is missing."
expect problem("a\n\nb", "a\nb") == "Line 2, character 1: a blank line is missing."
expect problem("a", "a\n\n") == "Line 2, character 1: this blank line is extra."

expect problem("a\nb", "b\na")
  == "Line 1, character 1: the lines are out of order. Your line 2 belongs here."

expect problem("a, b", "a، b") == `Line 1, character 2: expected ",", but found "،" (U+060C).`

test "nothing that a student printed stays invisible" (
  chosen: List<Piece>,
  slips: List<Slip>,
  allowed: Allowances,
  language: Language,
) {
  student = Student { name: "Lina", output: attempt_at(chosen, slips, each(false, true)) }
  said = message(
    Exercise { expected: output_of(chosen), allowed, students: [student] },
    "Lina",
    language,
  )
  expect said.char_list()
    .all(c => c is ' ' | '\n' or not (characters.is_hidden(c) or characters.is_space(c)))
}
