import ./allowances { Allowance, lenient }
import ./characters { is_hidden }
import ./classes { one_output, prompted, student_with, usual_prompts }
import ./exercise { Exercise }
import ./helpers { Piece, Slip, attempt_at, inserted, output_of, written_in }
import ./prompts { Prompts }
import ./sample { example }
import ./standing { mark_class, swing }

fn outcomes(work: Exercise) -> List<Outcome> { mark_class(work).map(one => one.outcome) }

fn class_of(expected: Str, output: Text?) -> Exercise {
  Exercise { ..one_output(expected, output), allowed: Allowances([:rounding]) }
}

expect outcomes(example) == [:near, :exact, :accepted, :near, :near, :near, :wrong, :wrong]

test "an empty output is wrong, but one that hasn't been pasted isn't marked" {
  expect outcomes(class_of("1", "")) == [:wrong]
  expect outcomes(class_of("1", none)) == [:unmarked]
  expect outcomes(class_of("", "")) == [:unmarked]
}

test "rounding follows the most precise expected number, unless the mentor chooses" {
  work = class_of("0.5 3.14", "0.5 3.1")
  expect outcomes(work) == [:wrong]
  expect outcomes(Exercise { ..work, chosen_places: 1 }) == [:accepted]
}

test "the swing is what really happens when an allowance is switched" {
  allowed = each(strict, lenient, Allowances([:digit_forms, :line_order]))
  allowance = Allowance.all[each(0..7)]
  marks = mark_class(Exercise { ..example, allowed })
  expect swing(marks, allowed, allowance)
    == passes(allowed.plus(allowance)) - passes(allowed.minus(allowance))
}

fn passes(allowed: Allowances) -> Int {
  outcomes(Exercise { ..example, allowed }).count(outcome => outcome.is_pass)
}

// Each spot picks a hidden mark, and the character to put it in front of.
fn with_marks(output: Str, spots: [(u8, u8)]) -> Text {
  marks = "\u{200F}\u{61C}\u{200B}\u{FEFF}\u{AD}\u{2067}\u{FE0F}\u{3164}\u{1B}".char_list()
  var marked: Text = output
  if output.is_empty() { return marked }
  for (which, at) in spots {
    marked = inserted(marked, Int(at) % marked.char_count(), marks[Int(which) % marks.size])
  }

  marked
}

test "allowed hidden marks in either output change neither the result nor the advice" (
  chosen: List<Piece>,
  slips: List<Slip>,
  others: Allowances,
  in_expected: List<(u8, u8)>,
  in_actual: List<(u8, u8)>,
) {
  allowed = others.plus(:hidden_marks)
  (expected, actual) = (output_of(chosen), attempt_at(chosen, each([], slips), false))
  plain = mark_class(Exercise { ..class_of(expected, actual), allowed })[0]
  work = class_of(with_marks(expected, in_expected), with_marks(actual, in_actual))
  marked = mark_class(Exercise { ..work, allowed })[0]
  expect marked.outcome.is_pass == plain.outcome.is_pass
  expect search.fewest_to_add(marked.remedies, allowed)?.count()
    == search.fewest_to_add(plain.remedies, allowed)?.count()
  expect marked.first_failed()?.first?.problem == plain.first_failed()?.first?.problem
  expect marked.first_failed()?.first?.actual.line == plain.first_failed()?.first?.actual.line
}

const trillion = 1_000_000_000_000

fn with_12_places(trillionths: Int) -> Text {
  (sign, size) = (if trillionths < 0 { "-" } else { "" }, trillionths.abs())
  "{sign}{size / trillion}.{(size % trillion).zero_pad(12)}"
}

// In units of the tenth place, with halves going away from zero.
fn value_at_10_places(trillionths: Int) -> Int {
  (trillionths + if trillionths < 0 { -50 } else { 50 }) / 100
}

test "on Auto, a whole number can be matched just by one with its value at 10 places" (
  whole: i16,
  allowed: Allowances,
  is_arabic: Bool,
) {
  due = Int(each(whole, 0)) * trillion
  (digits, point) = if is_arabic { ("٠١٢٣٤٥٦٧٨٩", '٫') } else { ("0123456789", '.') }
  for power in 0..=12 {
    for error in [-51, -50, -49, -1, 0, 1, 49, 50, 51] {
      printed = due + error * 10.pow(power)
      output = written_in("2 get {with_12_places(printed)}", digits, point)
      work = Exercise { ..class_of("2 get {due / trillion}", output), allowed }
      is_different = value_at_10_places(printed) != value_at_10_places(due)
      expect (outcomes(work) == [:wrong]) == is_different
    }
  }
}

fn prompted_mark(expected: Str, output: Str, allowed: Allowances = strict) -> Mark {
  work = prompted([expected], [student_with("Lina", [output])])
  mark_class(Exercise { ..work, allowed })[0].marks[0]
}

test "Spacing excuses a gap between a word and a number, but nothing excuses one in a number" {
  work = Exercise { ..class_of("Room 12", "Room12"), allowed: strict }
  joined = mark_class(work)[0]
  expect joined.outcome == :near and joined.marks[0].first?.actual.column == 4
  expect search.fewest(joined.remedies, strict) == Allowances([:spacing])
  split = mark_class(Exercise { ..class_of("Room 12", "Room 1 2"), allowed: lenient })[0]
  expect split.outcome == :wrong and split.marks[0].first?.actual.column == 6
}

test "a listed prompt can fail an output that an allowance would excuse" {
  work = Exercise { ..class_of("Name: Amal", "name: Amal"), allowed: Allowances([:letter_case]) }
  expect outcomes(work) == [:accepted]
  listed = mark_class(Exercise { ..work, prompts: ["name: "] })[0]
  expect listed.outcome == :wrong and listed.marks[0].first?.actual.column == 6
}

test "a prompt has to be just as it's listed, and at the start, whatever is allowed" {
  output = each("enter a: Sum: 12", "Enter a:Sum: 12", "Sum: Enter a: 12", " Enter a: Sum: 12")
  expect prompted_mark("Sum: 12", output, lenient).outcome == :wrong
}

test "the longest prompt is skipped, and none of the spaces after it" {
  listed = each<Prompts>(["Rows", "Rows: "], ["Rows: ", "Rows"])
  work = Exercise { ..class_of("  *\n ***", "Rows:   *\n ***"), prompts: listed, allowed: strict }
  idris = mark_class(work)[0]
  expect idris.outcome == :accepted and search.fewest(idris.remedies, strict) == strict
}

test "what's left is read afresh, though a prompt ends inside a word or before a minus" {
  work = Exercise { ..class_of("Sum\n0.0", "nSum\nn-0.0"), prompts: ["n"] }
  expect outcomes(work) == [:accepted]
}

test "skipping prompts never excuses a missing or repeated line, or a line of anything else" {
  output =
    each("Enter a: 1", "Enter a: 1\n2\nEnter b: 2", "Enter a: 5\n1\n2", "Enter a: \nEnter b: ")
  expect prompted_mark("1\n2", output, lenient).outcome == :wrong
}

// Each pick puts nothing, a prompt, two prompts or a line of prompts in front of one line.
test "prompts change nothing in a mark but Exact, and the count of lines and characters" (
  chosen: List<Piece>,
  slips: List<Slip>,
  allowed: Allowances,
  picks: [u8; 4],
) {
  (expected, plain) = (output_of(chosen), attempt_at(chosen, slips, each(false, true)))
  var printed = "", starts = List<difference.Place>()
  for at, line in plain.lines() {
    fronts: List<Text> = ["", "Enter a: ", "Enter b: Enter a: ", "Enter b: \n"]

    // With nothing visible after them, prompts would make a line that's skipped whole.
    is_unseen = line.char_list().all(is_hidden)
    front: Text = if is_unseen { "" } else { fronts[picks[at % 4] % 4] }
    printed.add(front)
    column = if front.ends_with("\n") { 0 } else { front.size }
    starts.push(difference.Place { line: printed.bytes.count(b => b == '\n'), column })
    printed.add("{line}\n")
  }

  printed.add("Press Enter to exit")
  starts.push(difference.Place { line: printed.lines().size })
  if expected.is_empty() { return }
  (without, given) =
    (prompted_mark(expected, plain, allowed), prompted_mark(expected, printed, allowed))
  expect given.outcome == if without.outcome == :exact { Outcome.accepted } else { without.outcome }
  expect given.remedies == without.remedies
  for (before, after) in [
    (without.to_show(), given.to_show()), (without.second(), given.second()),
  ] {
    expect after?.expected == before?.expected and after?.cause == before?.cause
    expect after?.actual == before.map(found => {
      start = starts[found.actual.line]
      difference.Place { line: start.line, column: start.column + found.actual.column }
    })
  }
}

test "a hidden mark anywhere among prompts needs just Hidden marks, and is pointed to" {
  plain = each("Enter a: Enter b: Sum: 12", "Enter a: \nEnter b: \nSum: 12\nPress Enter to exit")
  hidden = Allowances([:hidden_marks])
  for at in 0..=plain.size {
    output = inserted(plain, at, '\u{200F}')
    above = plain[..at].split('\n').list()
    given = prompted_mark("Sum: 12", output)
    expect given.outcome == :near and given.remedies == [hidden]
    expect given.first?.actual
      == difference.Place { line: above.size - 1, column: above[above.size - 1].size }
    expect prompted_mark("Sum: 12", output, hidden).outcome == :accepted
  }
}

test "allowed hidden marks change no pass or fail when there are prompts to skip" (
  chosen: List<Piece>,
  slips: List<Slip>,
  others: Allowances,
  in_expected: List<(u8, u8)>,
  in_actual: List<(u8, u8)>,
) {
  allowed = others.plus(:hidden_marks)
  expected = "1\n{output_of(chosen)}"
  actual =
    "Enter a: \nEnter b: 1\n{attempt_at(chosen, each([], slips), false)}\nPress Enter to exit"
  work = Exercise { ..class_of(expected, actual), prompts: usual_prompts + ["a", "b-"], allowed }
  marked = class_of(with_marks(expected, in_expected), with_marks(actual, in_actual))
  expect outcomes(Exercise { ..marked, prompts: work.prompts, allowed })[0].is_pass
    == outcomes(work)[0].is_pass
}

test "a line of prompts and hidden marks is no more a blank line than one of just prompts" {
  hidden = Allowances([:hidden_marks])
  mark = each("", "\u{200F}")
  expect prompted_mark("1\n2", "1\nEnter a: {mark}\n2", hidden).outcome == :accepted
  expect prompted_mark("1\n{mark}\n2", "1\nEnter a: {mark}\n2", hidden).outcome == :near
}
