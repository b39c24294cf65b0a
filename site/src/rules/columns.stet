// Finds the character at which two lines part, counting in the lines as they were printed.
import unicode
import ./allowances { Allowances }
import ./characters { is_hidden, next_visible, numerals_of, to_western }
import ./lines { Line }
import ./matching { relax, token_counts }

// Returns an index in each line's `chars`, or the line's size if it ends too soon.
pub fn parting(expected: Line, actual: Line, allowed: Allowances) -> (Int, Int) {
  var left = next_token(expected, 0, allowed), right = next_token(actual, 0, allowed)
  while expected.tokens.get(left) is some(wanted) and actual.tokens.get(right) is some(printed) {
    if relax(wanted, allowed) != relax(printed, allowed) {
      return parting_within(expected, left, actual, right, allowed)
    }

    left = next_token(expected, left + 1, allowed)
    right = next_token(actual, right + 1, allowed)
  }

  (expected.start_of(left), actual.start_of(right))
}

fn next_token(line: Line, from: Int, allowed: Allowances) -> Int {
  skipped = line.tokens[from..].find_where(token => token_counts(token, allowed))
  from + (skipped else line.tokens.size - from)
}

// How a token is read can depend on the next one, so the walk may run on into that. Then "1.x"
// parts from "1.5" at the x, and "-0.5" from "-0.0" at the 5.
fn parting_within(
  expected: Line,
  left: Int,
  actual: Line,
  right: Int,
  allowed: Allowances,
) -> (Int, Int) {
  rounds_alike = allowed.has(:rounding) and expected.tokens[left].core == actual.tokens[right].core
  var i = expected.start_of(left), j = actual.start_of(right)
  while i < expected.start_of(left + 2) or j < actual.start_of(right + 2) {
    (i, j) = (next_char(expected, i, allowed), next_char(actual, j, allowed))
    wanted = expected.chars.get(i).map(c => comparable(c, allowed, rounds_alike))
    printed = actual.chars.get(j).map(c => comparable(c, allowed, rounds_alike))
    if wanted is none and printed is none { break }
    if wanted != printed {
      if not rounds_alike or allowed.has(:hidden_marks) { return (i, j) }
      return (mark_in(expected, left) else i, mark_in(actual, right) else j)
    }

    (i, j) = (i + 1, j + 1)
  }

  (expected.start_of(left), actual.start_of(right))
}

fn next_char(line: Line, from: Int, allowed: Allowances) -> Int {
  if allowed.has(:hidden_marks) { next_visible(line.chars, from) } else { from }
}

// When two numbers round alike, a mark inside one of them is to blame, and not its extra decimals.
fn mark_in(line: Line, token: Int) -> Int? {
  start = line.start_of(token)
  start + try line.chars[start..line.start_of(token + 1)].find_where(is_hidden)
}

fn comparable(c: Char, allowed: Allowances, rounds_alike: Bool) -> Char {
  var plain = c
  if rounds_alike and numerals_of(c) is some(numerals) { plain = numerals.zero }
  if allowed.has(:digit_forms) { plain = to_western(plain) }
  if allowed.has(:letter_case) { unicode.fold_char(plain) } else { plain }
}
