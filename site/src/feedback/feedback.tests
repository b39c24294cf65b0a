import unicode
import ../rules/allowances { Allowances, strict }
import ../rules/classes { exercise_with, means, one_output, prompted, student_with }
import ../rules/helpers { Piece, Slip, attempt_at, output_of }
import ../rules/sample { example }

fn message(work: Exercise, name: Str, language: Language = :english) -> Text {
  given = standing.mark_class(work)[work.position_of(name) else panic("no such student")]
  write(work, given, language) else ""
}

fn told(expected: Str, actual: Str, allowed: Allowances, language: Language) -> List<Text> {
  work = Exercise { ..one_output(expected, actual), allowed }
  message(work, "Lina", language).lines().map(line => "{line}")
}

fn problem(expected: Str, actual: Str) -> Text { told(expected, actual, strict, :english)[4] }

test "a hidden mark is named, shown and placed" {
  expect message(example, "Amal") == """
    Hello Amal,
    Exercise: Market receipt (example)

    Nearly there! Your answer differs only in how it is printed.

    Line 4, character 8: expected "7", but found a hidden right-to-left mark (U+200F).
    Your line:
    Total:␣⟦‹RLM›⟧٧٫٤٥␣JOD
    Expected:
    Total:␣⟦7⟧.45␣JOD
    Tip: hidden marks often come with copied text. Delete that text and type it again.

    The place is inside ⟦ ⟧. Each ␣ is a space.
    """
}

test "a real mistake is reported even if a small slip comes first, but never twice" {
  expect message(example, "Nour").lines().filter(line => line.starts_with("Line")) == [
    `Line 1, character 1: expected "B", but found "b".`,
    `Line 4, character 10: expected "4", but found "5".`,
  ]
  expect message(example, "Yusuf").lines().filter(line => line.starts_with("Line"))
    == ["Line 4, character 1: this line is an extra copy of your line 3."]
}

test "an accepted student learns what a strict check would say" {
  said = message(example, "Dalia")
  expect said.contains("is accepted")
  expect said.contains("Line 1, character 16: expected the end of the line, but found a space.")
  expect message(example, "Bashir").ends_with("matches the expected output. Well done!")
}

test "Arabic feedback points to the same place" {
  said = message(example, "Maryam", :arabic).lines().map(line => "{line}")
  expect said.has(`السطر 1، الحرف 9: المتوقع "4"، لكن الموجود الرقم المشرقي "٤" (U+0664).`)
  expect said.has("Bread␣x␣⟦٤:␣١٫٤٠⟧")
}

test "one message takes each failed test in order, with its input" {
  expect message(means(), "Dalia") == """
    Hello Dalia,

    You passed 1 of 3 tests.

    Your output does not match yet.

    Test 2
    Input:
    1␣1␣2

    Line 1, character 9: expected "3", but found "0".
    Your line:
    Mean:␣1.⟦0⟧
    Expected:
    Mean:␣1.⟦3⟧3

    Test 3
    Input:
    4␣4

    Line 1, character 8: expected the end of the line, but found ".".
    Your line:
    Mean:␣4⟦.⟧0
    Expected:
    Mean:␣4⟦⟧
    Tip: print the number with the same decimal places as the expected one.

    The place is inside ⟦ ⟧. Each ␣ is a space.
    """
}

// The first line of each paragraph after the greeting, up to any colon.
fn outline(said: Str) -> List<Text> {
  said.split_text("\n\n").list()[1..].map(part => "{part.cut('\n').0.cut(':').0}")
}

test "the Arabic message gives the same tests and places" {
  said = message(means(), "Dalia", :arabic)
  expect outline(said)[2..6] == ["الاختبار 2", "السطر 1، الحرف 9", "الاختبار 3", "السطر 1، الحرف 8"]
  expect said.contains("1 من 3") and said.contains("\n1␣1␣2\n")
  expect message(means(), "Hamza", :arabic).ends_with("لا يوجد ناتج للاختبار 3 بعد.")
}

test "a student who only lacks an output is neither praised nor told that they're wrong" {
  expect outline(message(means(), "Hamza")) == [
    "You passed 2 of 3 tests.",
    "Some of your output is still missing.",
    "Test 3 has no output yet.",
  ]
  expect message(means(), "Idris") == ""
}

test "a failing student hears of tests that are failed or lacking, by the numbers on the page" {
  work = exercise_with(["", "a", "b", "c"], [student_with("Lina", ["x", none, "b ", "d"])])
  expect outline(message(Exercise { ..work, allowed: Allowances([:spacing]) }, "Lina")) == [
    "You passed 1 of 3 tests.",
    "Your output does not match yet.",
    "Test 2 has no output yet.",
    "Test 4",
    "Line 1, character 1",
    "The place is inside ⟦ ⟧. Each ␣ is a space.",
  ]
}

test "an accepted student hears only of the first overlooked difference, and its test" {
  work = exercise_with(["a", "b", "c"], [student_with("Lina", ["a", "b ", " c"])])
  said = outline(message(Exercise { ..work, allowed: Allowances([:spacing]) }, "Lina"))
  expect said.size == 5 and said[0] == "You passed 3 of 3 tests." and said[1].contains("accepted")
  expect said[2..4] == ["Test 2", "Line 1, character 2"]
}

test "a lone test is named only if it has an input, whose invisible characters are shown" {
  var work = exercise_with(["a", ""], [student_with("Lina", ["b"])])
  work.tests[1].input = "doesn't count"
  expect message(work, "Lina").lines().map(line => "{line}") == told("a", "b", strict, :english)
  work.tests[0].input = "\u{200F}2\n3\t"
  expect message(work, "Lina").contains("You passed 0 of 1 test.")
  expect message(work, "Lina").contains("Test 1\nInput:\n‹RLM›2↵\n3‹TAB›\n")
}

expect problem("a\nb", "a") == "Line 2, character 1: a line is missing."
expect problem("a\n\nb", "a\nb") == "Line 2, character 1: a blank line is missing."
expect problem("a", "a\n\n") == "Line 2, character 1: this blank line is extra."

expect problem("a\nb", "b\na")
  == "Line 1, character 1: the lines are out of order. Your line 2 belongs here."

expect problem("a, b", "a، b") == `Line 1, character 2: expected ",", but found "،" (U+060C).`

expect problem("a\na", "a")
  == "Line 2, character 1: a line is missing. You printed it, but not enough times."

test "a line that only resembles the expected one isn't said to be it" {
  expect problem("  *\n *\n*", "  *\n *") == "Line 3, character 1: a line is missing."
  expect problem("a\nA\nb", "b\nA\na").ends_with("Your line 3 belongs here.")
}

test "a vowel sign is named on a dotted circle" {
  expect problem("م!", "م\u{64E}!").ends_with("found \"◌\u{64E}\" (U+064E).")
}

test "a bracket isn't drawn backward in an Arabic sentence" {
  expect told("a", "<", strict, :arabic)[4].ends_with("\u{2066}\"<\"\u{2069}.")
}

test "nor is any other sign that right-to-left text would mirror" {
  sign = each("≤", "≥", "«", "»", "∈", "（")
  expect told("a", sign, strict, :arabic)[4].contains("\u{2066}\"{sign}\"\u{2069}")
}

test "what a student prints can't pass for feedback's own signs" {
  expect told("a", "b␣‹⟦⟧", strict, :english)[6] == "⟦b⟧‹U+2423›‹U+2039›‹U+27E6›‹U+27E7›"
}

// This goes by Unicode's lists, and not by the program's idea of what's hidden. It starts with the
// others that Chromium draws no ink for, and those that Unicode names as blanks or fillers.
fn all_invisible() -> List<Char> {
  var found =
    "\u{2800}\u{FFF9}\u{FFFA}\u{FFFB}\u{FFFC}\u{13441}\u{13442}\u{16FE4}\u{1D159}".char_list()
  for property in ["White_Space", "Default_Ignorable_Code_Point", "Cc"] {
    for range in (unicode.property_ranges(property) else panic("it's in Unicode")).chunks(2) {
      for number in range[0]..=range[1] { found.push(character(number)) }
    }
  }

  found.filter(c => c != '\n')
}

fn character(number: Int) -> Char { Char.of(u32(number)) else panic("it's not a character") }

const invisible = all_invisible()

// A font may draw anything for a private or unassigned character, or nothing.
const fontless = "\u{E000}\u{F8FF}\u{378}\u{FFFF}\u{10FFFF}".char_list()

test "each invisible character has a stand-in of its own, and is named where it's to blame" {
  set_time_limit(120s)
  language = each(Language.english, Language.arabic)
  var stand_ins = Map<Text, Char>()
  for c in invisible + fontless {
    if c == ' ' { continue }
    said = told("{c}a!{c}.", "{c}a{c}!{c}.", strict, language)
    expect not said.join("").char_list().has(c)
    shape = said[6].cut('a').0
    expect stand_ins.get_or_insert(shape, c) == c
    expect shape.starts_with("‹") and shape.ends_with("›")
    expect said[6] == "{shape}a⟦{shape}⟧!{shape}." and said[8] == "{shape}a⟦!⟧{shape}."
    expect c == '\t' or said[4].contains("(U+{Int(c).hex(4).upper_ascii()})")
  }
}

test "nothing that a student printed stays invisible" (
  chosen: List<Piece>,
  slips: List<Slip>,
  allowed: Allowances,
  language: Language,
  pick: u8,
) {
  stray = "{invisible[Int(pick)]}"
  actual = attempt_at(chosen, slips, each(false, true)).replace("😀", stray)
  said = told(output_of(chosen).replace("😀", stray), actual, allowed, language)
  expect said.join("").char_list().all(c => c is ' '..='~' or not invisible.has(c))
}

// The lines here are short and have no Arabic in them, so they're quoted whole.
test "the line and character that feedback names are those in its brackets" (
  chosen: Few,
  slips: List<Slip>,
  allowed: Allowances,
) {
  actual = attempt_at(chosen, slips, each(false, true)).replace("١", "é").replace("٫", ",")
  said = told(output_of(chosen).replace("١", "é").replace("٫", ","), actual, allowed, :english)
  for at, label in said {
    if label != "Your line:" { continue }
    ["Line", line, "character", column, ..] = said[at - 1].words().list() else panic("no place")
    raw = actual.lines()[number_in(line) - 1].char_list()
    index = number_in(column) - 1
    after = min(index + 1, raw.size)
    quoted = Text.from_chars(raw[..index] + ['⟦'] + raw[index..after] + ['⟧'] + raw[after..])
    expect said[at + 1]
      == quoted.replace(" ", "␣").replace("\t", "‹TAB›").replace("\u{200F}", "‹RLM›")
  }
}

type Few = List<Piece> where it.size <= 3

fn number_in(word: Str) -> Int { word[..word.size - 1].to_int() else panic("no number") }

const tip = phrases.prompts_tip.english

test "a student who only needs their prompts skipped is praised, and given the tip" {
  work = prompted(["Sum: 12"], [student_with("Lina", ["Enter a: Enter b: Sum: 12"])])
  expect message(work, "Lina") == "Hello Lina,\n\nYour output is accepted. Well done!\n\n{tip}"
}

test "a difference after prompts is counted and quoted in the original line" {
  work = prompted(["Sum: 12"], [student_with("Lina", ["Enter a: \nEnter b: Sum: 13"])])
  expect message(work, "Lina") == """
    Hello Lina,

    Your output does not match yet.

    Line 2, character 16: expected "2", but found "3".
    Your line:
    Enter␣b:␣Sum:␣1⟦3⟧
    Expected:
    Sum:␣1⟦2⟧

    The place is inside ⟦ ⟧. Each ␣ is a space.
    """
}

test "every line that a message names is counted with the lines of prompts" {
  (output, said) = each(
    (
      "Enter a: \n1\nEnter b: 1\n2",
      "Line 3, character 10: this line is an extra copy of your line 2.",
    ),
    (
      "Enter a: 2\nEnter b: \n1",
      "Line 1, character 10: the lines are out of order. Your line 3 belongs here.",
    ),
    ("Enter a: \nEnter b: 2", "Line 2, character 10: a line is missing."),
    ("Enter a: \n1\nPress Enter to exit", "Line 4, character 1: a line is missing."),
    ("Enter a: \nEnter b: ", "Line 3, character 1: a line is missing."),
    ("Enter a: \n\n1\n2", "Line 2, character 1: this blank line is extra."),
  )
  expect message(prompted(["1\n2"], [student_with("Lina", [output])]), "Lina").lines()[4] == said
}

test "the first test that needs an allowance is reported, and the tip comes just once" {
  work = prompted(["a", "b", "c"], [student_with("Lina", ["Enter a: a", "Enter a: B", "C"])])
  said = message(Exercise { ..work, allowed: Allowances([:letter_case]) }, "Lina")
  expect outline(said)[2..] == ["Test 2", "Line 1, character 10", "Tip", phrases.legend.english]
  expect said.split_text(tip).list().size == 2
}

test "a student who fails or lacks one test gets the tip for another that passed with a prompt" {
  (second, verdict) = each<(Text?, Text)>(("x", "Test 2"), (none, "Test 2 has no output yet."))
  said = message(prompted(["a", "b"], [student_with("Lina", ["Enter a: a", second])]), "Lina")
  expect outline(said)[2] == verdict and said.contains(tip)
}

test "listing prompts that nobody printed changes no message" {
  for student in example.students {
    expect message(Exercise { ..example, prompts: ["Enter a: ", "Bread"] }, student.name)
      == message(example, student.name)
  }
}

test "brackets take in as many words as it takes to leave an Arabic line's order alone" {
  (expected, actual, wanted, printed) = each(
    ("المجموع 1,250", "المجموع 1,350", "المجموع␣⟦1,250⟧", "المجموع␣⟦1,350⟧"),
    ("المجموع 12:45", "المجموع 12:30", "المجموع␣⟦12:45⟧", "المجموع␣⟦12:30⟧"),
    ("المجموع 8/2/2027", "المجموع 8/1/2027", "المجموع␣⟦8/2/2027⟧", "المجموع␣⟦8/1/2027⟧"),
    ("Name: أحمد", "Name: احمد", "Name:␣⟦أحمد⟧", "Name:␣⟦احمد⟧"),
    ("Hi أحمد علي ok", "Hi احمد علي ok", "Hi␣⟦أحمد␣علي⟧␣ok", "Hi␣⟦احمد␣علي⟧␣ok"),
    ("١ ٢ ٣ ٤", "٠ ٢ ٣ ٤", "⟦١␣٢␣٣␣٤⟧", "⟦٠␣٢␣٣␣٤⟧"),
    // These were already in order.
    ("مرحبا أحمد", "مرحبا احمد", "مرحبا␣⟦أ⟧حمد", "مرحبا␣⟦ا⟧حمد"),
    ("Total: 1,250 دينار", "Total: 1,350 دينار", "Total:␣1,⟦250⟧␣دينار", "Total:␣1,⟦350⟧␣دينار"),
    ("Sum: 12", "Sum: 13", "Sum:␣1⟦2⟧", "Sum:␣1⟦3⟧"),
  )
  said = told(expected, actual, strict, each(Language.english, Language.arabic))
  expect (said[6], said[8]) == (printed, wanted)
}

expect problem("المجموع 1,250", "المجموع 1,350")
  == `Line 1, character 11: expected "2", but found "3".`

expect problem("Name: أحمد", "Name: احمد").starts_with("Line 1, character 7:")

test "a very long number is cut short, whatever its digits" {
  digit = each("7", "٧")
  said = told("5", digit.repeat(3000), strict, :english)
  expect said[4].starts_with("Line 1, character 1:")
  expect said[6] == "⟦{digit}⟧{digit.repeat(40)}…" and said.join("\n").char_count() < 500
}

test "the brackets take in an Arabic number of 81 digits, but not one of 82" {
  expect told("5", "٧".repeat(81), strict, :english)[6] == "⟦{"٧".repeat(81)}⟧"
  expect told("5", "٧".repeat(82), strict, :english)[6] == "⟦٧⟧{"٧".repeat(40)}…"
}

test "a hidden mark after a closing prompt is given first, and a mistake above it second" {
  work = prompted(["Sum: 12"], [student_with("Lina", ["Sum: 1\nPress Enter to exit\u{200F}"])])
  mark = `Line 2, character 20: expected "2", but found a hidden right-to-left mark (U+200F).`
  mistake = `Line 1, character 7: expected "2", but found the end of the line.`
  (allowed, given) = each<(Allowances, List<Text>)>(
    (strict, [mark, mistake]),
    (Allowances([:hidden_marks]), [mistake]),
  )
  said = message(Exercise { ..work, allowed }, "Lina").lines()
  expect said[2] == phrases.not_yet.english
  expect said.filter(line => line.starts_with("Line")).map(line => "{line}") == given
}

const spaces_tip = phrases.tip(:spacing) else panic("it has a tip")

test "a student who leaves out the last value is told of it, and not to check their spaces" {
  expect told("1 2 3 4 5", "1 2 3 4", strict, :english)[2..] == [
    "Your output does not match yet.",
    "",
    "Line 1, character 8: expected a space, but found the end of the line.",
    "Your line:",
    "1␣2␣3␣4⟦⟧",
    "Expected:",
    "1␣2␣3␣4⟦␣⟧5",
    "",
    "There is also a difference in the answer itself.",
    "",
    `Line 1, character 8: expected "5", but found the end of the line.`,
    "Your line:",
    "1␣2␣3␣4⟦⟧",
    "Expected:",
    "1␣2␣3␣4␣⟦5⟧",
    "",
    phrases.legend.english,
  ]
}

test "a missing or extra last value is named in both languages, and a wrong space keeps its tip" {
  (expected, actual, named, has_tip) = each<(Text, Text, Text?, Bool)>(
    ("1 2 3 4 5", "1 2 3 4", "5", false),
    ("Total: 12", "Total:", "1", false),
    ("1 2 3 4", "1 2 3 4 5", "5", false),
    ("Sum: 12", "Sum:12", none, true),
    ("Sum: 12", "Sum:13", "3", true),
    ("Sum: 12", "Sum:23", none, true),
    ("Sum: 12 ", "Sum: 12", none, true),
  )
  language = each(Language.english, Language.arabic)
  said = told(expected, actual, strict, language)
  second = said.find(phrases.also.say(language)).map(at => said[at + 2])
  expect if named is some(c) { (second else "").contains("\"{c}\"") } else { second is none }
  expect said.has(spaces_tip.say(language)) == has_tip
}

test "whatever a line stops short of or runs on to, the message names it and doesn't blame spaces" (
  allowed: Allowances,
) {
  start = each("1 2", "Total:", "ثمن 12.5")
  gap = each(" ", "\t", " \u{A0} ", "\u{200F} ")
  (value, first) = each(("7", '7'), ("JOD 3 ", 'J'), ("-4", '-'), ("دينار", 'د'))
  (short, long) = ("a\n{start}{each("", "\u{200B}")}\nb", "a\n{start}{gap}{value}\nb")
  (expected, actual) = each((short, long), (long, short))
  said = told(expected, actual, allowed, :english)
  expect said.any(line => line.starts_with("Line 2,") and line.contains("\"{first}\""))
  expect not said.has(spaces_tip.english)
}

fn claims_strict_check(said: Str) -> Bool { said.contains("strict") or said.contains("الصارم") }

test "an accepted student whose prompts were skipped isn't told where a strict check would stop" {
  students = [
    student_with("Hamza", ["Enter a: Enter b: sum: 12"]),
    student_with("Nour", ["sum: 12"]),
  ]
  work = Exercise { ..prompted(["Sum: 12"], students), allowed: Allowances([:letter_case]) }
  language = each(Language.english, Language.arabic)
  said = message(work, "Hamza", language)
  expect said.contains(phrases.accepted_plainly.say(language)) and not claims_strict_check(said)
  expect said.contains(phrases.place(1, 19).say(language))
  expect said.contains(phrases.prompts_tip.say(language))
  expect claims_strict_check(message(work, "Nour", language))
  expect message(work, "Nour").lines()[2]
    == "Your output is accepted. Well done! A strict automatic check would still stop here:"
}

test "if a message says where a strict check would stop, it's the first raw character that differs" {
  outputs = List.filled_by(
    2,
    _ => "{each("", "Enter a: ", "Enter a: \n")}{each("ab", "aB", "ab ")}{each("", "\nPress Enter to exit")}",
  )
  work = prompted(["ab", "ab"], [student_with("Lina", outputs.map(output => some(output)))])
  said = message(Exercise { ..work, allowed: Allowances([:spacing, :letter_case]) }, "Lina")
  if claims_strict_check(said) {
    at = outputs.find_where(output => output != "ab") else panic("it would pass")
    column = outputs[at].common_prefix("ab").size
    expect said.contains("Test {at + 1}\n\nLine 1, character {column + 1}:")
  }

  expect claims_strict_check(said)
    == (outputs != ["ab", "ab"] and not outputs.join("").contains("Enter"))
}
