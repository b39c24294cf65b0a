import ./allowances { strict }
import ./helpers { Piece, Slip, all_texts, attempt_at, output_of }

// The problem, with its line and character counted from 1, as the student is told them.
fn found(expected: Str, actual: Str, allowed: [Allowance]) -> (Problem, Int, Int)? {
  first = try first_difference(lines.read(expected, 2), lines.read(actual, 2), Allowances(allowed))
  (first.problem, first.actual.line + 1, first.actual.column + 1)
}

test "a changed line is pointed to in the original text, past all that's excused" {
  expect found("a b", "\n\n  a    c", [:spacing, :blank_lines]) == some((:changed, 3, 8))
  expect found("abc", "\u{FEFF}a\u{200B}b\u{200B}x", [:hidden_marks]) == some((:changed, 1, 6))
  expect found("المجموع 125", "المجموع ١٢٦", [:digit_forms]) == some((:changed, 1, 11))
  expect found("total", "TOTEL", [:letter_case]) == some((:changed, 1, 4))
  expect found("3.14 m", "3.14159 cm", [:rounding]) == some((:changed, 1, 9))
  expect found("3.00", "2.999\u{200B}9", [:rounding]) == some((:changed, 1, 6))
  expect found("3.00", "2٫999", [:rounding]) == some((:changed, 1, 2))
  expect found("Total", " Tot al", [:spacing]) == some((:changed, 1, 5))
  expect found("😀 done.", "😀 done", []) == some((:changed, 1, 7))
}

test "in order, lines can be missing, extra, repeated or misplaced" {
  expect found("a\nb\nc", "a\nc", []) == some((:missing(false), 2, 1))
  expect found("a\nb\na", "a\nb", []) == some((:missing(true), 3, 1))
  expect found("a\n \n ", "a\n ", []) == some((:missing(false), 3, 1))
  expect found("a", "", []) == some((:missing(false), 1, 1))
  expect found("sum 5", "Enter a number\nsum 6", []) == some((:extra, 1, 1))
  expect found("a\n\nb", "a\n\n\nb", []) == some((:extra, 3, 1))
  expect found("a\nb\nc", "a\nb\nb\nc", []) == some((:repeated(1), 3, 1))
  expect found("a\nb\nc", "c\nb\na", []) == some((:misplaced(2), 1, 1))
  expect found("a\nb\nc", "b\na", []) == some((:misplaced(1), 1, 1))
}

test "in any order, each line still has to be there just as often" {
  expect found("a\nb\nc", "c\nb\na", [:line_order]) is none
  expect found("a\nb\nc", "c\na", [:line_order]) == some((:missing(false), 3, 1))
  expect found("a\nb\nc", "c\na\nc", [:line_order]) == some((:repeated(0), 3, 1))
  expect found("a\nsum 5", "debug\nsum 6\na", [:line_order]) == some((:extra, 1, 1))
  expect found("tea 10\nrice 20", "rice 21\ntea 11", [:line_order]) == some((:changed, 1, 7))
}

test "what's said of a student's other lines is true under the exercise's own allowances" {
  allowed = Allowances(each([], [Allowance.letter_case]) + each([], [Allowance.line_order]))
  outputs = all_texts(["a\n", "A\n", " a\n", "b\n"], 3)
  for expected in outputs {
    for actual in outputs {
      first =
        first_difference(lines.read(expected, 2), lines.read(actual, 2), allowed) else continue
      place = first.expected else continue
      (due, printed) = (lines_under(expected, allowed)[place.line], lines_under(actual, allowed))
      match first.problem {
        :missing(has_a_copy) => expect has_a_copy == printed.has(due)
        :misplaced(later) if printed[first.actual.line..].has(due) => expect printed[later] == due
        else => {}
      }
    }
  }
}

fn lines_under(output: Str, allowed: Allowances) -> List<Text> {
  output.lines().map(line => if allowed.has(:letter_case) { line.lower_ascii() } else { "{line}" })
}

test "with no allowances, the place is where the raw texts first part" (
  chosen: List<Piece>,
  slips: List<Slip>,
  is_backward: Bool,
) {
  (expected, actual) = (output_of(chosen), attempt_at(chosen, slips, is_backward))
  first = first_difference(lines.read(expected, 2), lines.read(actual, 2), strict) else return
  (wanted, printed, line) = (expected.lines(), actual.lines(), first.actual.line)
  expect wanted[..line] == printed[..line] and wanted.get(line) != printed.get(line)
  if first.problem == :changed {
    expect first.actual.column == wanted[line].common_prefix(printed[line]).char_count()
  }
}

expect found("-0.0", "-0.5", []) == some((:changed, 1, 4))
expect found("a -0.0", "a-0.0", [:spacing, :hidden_marks]) == some((:changed, 1, 2))
expect found("0.00", "-0.001", []) == some((:changed, 1, 1))

test "excused padding moves the place by just as much" (
  chosen: List<Piece>,
  slips: List<Slip>,
  others: Allowances,
) {
  allowed = others.plus(:spacing).plus(:blank_lines).plus(:hidden_marks)
  expected = lines.read(output_of(chosen), 2)
  actual = attempt_at(chosen, slips, allowed.has(:line_order))
  padded = actual.lines().map(line => "\n\u{200F}\t{line}\n").join("")
  plain = first_difference(expected, lines.read(actual, 2), allowed) else return
  moved = first_difference(expected, lines.read(padded, 2), allowed) else panic("it still differs")
  expect moved.expected == plain.expected
  if plain.problem == :changed {
    expect moved.actual
      == Place { line: 2 * plain.actual.line + 1, column: plain.actual.column + 2 }
  }
}

// Pieces of an expected line, and how a student may print each one if its allowance is on.
const excused: List<(Allowance, Text, Text)> = [
  (:spacing, "a b", " a\t\u{A0}b "),
  (:spacing, "( 1 )", "(1)"),
  (:hidden_marks, "ab 12", "\u{200F}a\u{200B}b 1\u{61C}2\u{200E}"),
  (:hidden_marks, "-\u{200E}0.0", "-0.0"),
  (:digit_forms, "1,250.5%", "١٬٢٥٠٫٥٪"),
  (:digit_forms, "م ۴۷", "م 4٧"),
  (:letter_case, "Élan😀", "éLAN😀"),
  (:rounding, "3.14", "3.14159"),
  (:rounding, "10.00", "9.999"),
  (:rounding, "2.50", "2.5"),
  (:rounding, "0", "-0.001"),
]

// Mistakes, with a ^ in front of each, and any allowance that has to be off for it to count.
const mistakes: List<(List<Allowance>, Text, Text)> = [
  ([], "tot^al", "tot^el"),
  ([], "sum^s", "sum^"),
  ([], "7.^45", "7.^54"),
  ([], "3.14^", "3.14^6"),
  ([], "^5", "^-5"),
  ([], "^,", "^،"),
  ([], "1^2", "1^ 2"),
  ([:spacing], "a ^b", "a ^ b"),
  ([:hidden_marks], "a^b", "a^\u{200B}b"),
  ([:hidden_marks], "1.^5", "1.^\u{200F}5"),
  ([:digit_forms], "1^2", "1^٢"),
  ([:digit_forms], "1^.5", "1^٫5"),
  ([:letter_case], "a^b", "a^B"),
  ([:rounding], "1.5^0", "1.5^"),
]

// A line's picks from `excused`, for each side of its middle.
data Draft { before: Picks, after: Picks }
type Picks = List<u8> where it.size <= 4
type Drafts = List<Draft> where it.size <= 3

fn pieces_of(picks: [u8], allowed: Allowances) -> Text {
  picks
    .map(pick => {
      (allowance, plain, other) = excused[Int(pick) % excused.size]
      if allowed.has(allowance) { other } else { plain }
    })
    .join(";")
}

// Lines that each start with their own number, and make use of all that's allowed.
fn written(drafts: [Draft], middles: [Text], allowed: Allowances) -> Text {
  var all = List<Text>()
  for at, draft in drafts {
    (before, after) = (pieces_of(draft.before, allowed), pieces_of(draft.after, allowed))
    all.push("{at};{before};{middles[at]};{after}")
  }

  if allowed.has(:line_order) { all.reverse() }
  all.join(if allowed.has(:blank_lines) { "\n \n\n" } else { "\r\n" })
}

fn caret_in(text: Str) -> Place {
  above = text.cut('^').0.split('\n').list()
  Place { line: above.size - 1, column: above[above.size - 1].char_count() }
}

test "under any allowances, a planted mistake is found past excused slips, and before later ones" (
  one: Draft,
  others: Drafts,
  spot: u8,
  chosen: Allowances,
  has_more: Bool,
) {
  (off, right, wrong) = mistakes[each(0..mistakes.size)]
  allowed = chosen.without(Allowances(off))
  drafts = others + [one]
  planted = Int(spot) % drafts.size
  var wanted = List<Text>.filled(drafts.size, "yes"), printed = copy wanted
  for at in 0..drafts.size {
    is_later = if allowed.has(:line_order) { at < planted } else { at > planted }
    if has_more and is_later { printed[at] = "no" }
  }

  wanted[planted] = "{right};yes"
  printed[planted] = "{wrong};{if has_more { "no" } else { "yes" }}"
  (expected, actual) = (written(drafts, wanted, strict), written(drafts, printed, allowed))
  first = first_difference(
    lines.read(expected.replace("^", ""), 2),
    lines.read(actual.replace("^", ""), 2),
    allowed,
  ) else panic("the mistake was excused")
  expect first.problem == :changed and first.actual == caret_in(actual)
  expect first.expected == caret_in(expected)
  expect first.cause == off.first()
}
