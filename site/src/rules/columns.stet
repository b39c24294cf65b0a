// Finds the character at which two lines part, counting in the lines as they were printed.
import unicode
import ./allowances { Allowances }
import ./characters { is_hidden, is_in_word, next_visible, numerals_of, to_western }
import ./exactness { chars_differ, is_seen, parts_at, seen, seen_as, tokens_first_differ }
import ./lines { Line }
import ./matching { gist, relax, token_counts }
import ./tokens { Token, last_visible }

// Returns an index in each line's `chars`, or the line's size if it ends too soon.
pub fn parting(expected: Line, actual: Line, allowed: Allowances) -> (Int, Int) {
  claim parts_at(expected, result.0, actual, result.1, allowed)

  (left, right) = unlike_tokens(expected.tokens, actual.tokens, allowed)
  (i, j) = where_to_look(expected, left, actual, right, allowed)

  // How a token is read can depend on what follows it, so this may run on past the token. Then
  // "1.x" parts from "1.5" at the x, and "-0.5" from "-0.0" at the 5.
  unlike_chars(expected.chars, i, actual.chars, j, allowed)
}

fn unlike_tokens(wanted: [Token], printed: [Token], allowed: Allowances) -> (Int, Int) {
  claim tokens_first_differ(wanted, result.0, printed, result.1, allowed)

  var left = next_token(wanted, 0, allowed), right = next_token(printed, 0, allowed)
  while left < wanted.size and right < printed.size {
    invariant 0 <= left <= wanted.size and 0 <= right <= printed.size
    invariant gist(wanted[..left], allowed) == gist(printed[..right], allowed)
    invariant left == wanted.size or token_counts(wanted[left], allowed)
    invariant right == printed.size or token_counts(printed[right], allowed)

    if relax(wanted[left], allowed) != relax(printed[right], allowed) { break }
    left = next_token(wanted, left + 1, allowed)
    right = next_token(printed, right + 1, allowed)
  }

  (left, right)
}

fn next_token(line: [Token], from: Int, allowed: Allowances) -> Int {
  claim from <= result <= line.size and gist(line[..result], allowed) == gist(line[..from], allowed)
  claim result == line.size or token_counts(line[result], allowed)

  from + (line[from..].find_where(token => token_counts(token, allowed)) else line.size - from)
}

// Where to start comparing characters, given the first tokens that differ.
fn where_to_look(
  expected: Line,
  left: Int,
  actual: Line,
  right: Int,
  allowed: Allowances,
) -> (Int, Int) {
  (i, j) = (expected.start_of(left), actual.start_of(right))
  wanted = expected.tokens.get(left) else return (i, j)
  printed = actual.tokens.get(right) else return (i, j)
  if allowed.has(:rounding) and wanted.kind == :number and wanted.core == printed.core {
    // Forms that agree aren't to blame, though rounding may have moved the point.
    excused = if wanted.forms == printed.forms { allowed.plus(:digit_forms) } else { allowed }
    (in_wanted, in_printed) =
      unlike_quirks(expected.chars_of(left), actual.chars_of(right), excused)
    return (i + in_wanted, j + in_printed)
  }

  if wanted.core != "-" and printed.core != "-" { return (i, j) }
  (a, b) = back_to_signs(expected.tokens, left, actual.tokens, right) else return (i, j)
  (expected.start_of(a), actual.start_of(b))
}

// Both lines can have a minus here, and read it differently. If both go on to a zero, then what
// differs is the gap that tells a sign from a hyphen.
fn back_to_signs(wanted: [Token], left: Int, printed: [Token], right: Int) -> (Int, Int)? {
  (a, b) = (try minus_at(wanted, left), try minus_at(printed, right))
  if not starts_with_zero(wanted[a + 1..]) or not starts_with_zero(printed[b + 1..]) {
    return (a, b)
  }

  (gap_before(wanted, a), gap_before(printed, b))
}

// This token if it's a minus, or else the minus that rounding has dropped from in front of it.
fn minus_at(line: [Token], at: Int) -> Int? {
  if line[at].core == "-" { return at }
  before = try last_visible(line[..at])
  if line[before].kind == :sign_of_zero { before } else { none }
}

fn starts_with_zero(rest: [Token]) -> Bool {
  rest.first_where(token => token.kind != :hidden) is some(next) and next.is_decimal_zero()
}

fn gap_before(line: [Token], at: Int) -> Int {
  (line[..at].find_last_where(token => token.kind is not :space | :hidden) else -1) + 1
}

// When two numbers round alike, their digits aren't to blame, but how they're written.
fn unlike_quirks(wanted: [Char], printed: [Char], allowed: Allowances) -> (Int, Int) {
  var i = 0, j = 0
  while i < wanted.size or j < printed.size {
    if quirk(wanted, i, allowed) != quirk(printed, j, allowed) { break }
    if i < wanted.size { i = next_char(wanted, i + 1, allowed) }
    if j < printed.size { j = next_char(printed, j + 1, allowed) }
  }

  (i, j)
}

// A hidden mark, the numerals that a number starts in, or a character that strays from them.
fn quirk(number: [Char], at: Int, allowed: Allowances) -> Char? {
  c = try number.get(at)
  if is_hidden(c) { return c }
  if allowed.has(:digit_forms) { return none }
  usual = numerals_of(number[0])
  match numerals_of(c) {
    some(numerals) => if at == 0 or numerals != usual { numerals.zero } else { none }
    none => if c != usual?.point { c } else { none }
  }
}

fn unlike_chars(
  wanted: [Char],
  wanted_from: Int,
  printed: [Char],
  printed_from: Int,
  allowed: Allowances,
) -> (Int, Int) {
  claim chars_differ(wanted, result.0, printed, result.1, allowed)
  claim wanted_from <= result.0 and printed_from <= result.1
  claim seen(wanted[wanted_from..result.0], allowed)
    == seen(printed[printed_from..result.1], allowed)

  var i = next_char(wanted, wanted_from, allowed), j = next_char(printed, printed_from, allowed)
  while i < wanted.size and j < printed.size {
    // What has been passed over so far looks the same in both lines.
    invariant wanted_from <= i <= wanted.size
      and printed_from <= j <= printed.size
      and seen(wanted[wanted_from..i], allowed) == seen(printed[printed_from..j], allowed)
    invariant i == wanted.size or is_seen(wanted[i], allowed)
    invariant j == printed.size or is_seen(printed[j], allowed)

    if comparable(wanted[i], allowed) != comparable(printed[j], allowed) { break }
    (next_i, next_j) = (next_char(wanted, i + 1, allowed), next_char(printed, j + 1, allowed))
    proof seen_grows(wanted, wanted_from, i, next_i, allowed)
    proof seen_grows(printed, printed_from, j, next_j, allowed)
    (i, j) = (next_i, next_j)
  }

  (i, j)
}

proof fn seen_grows(chars: [Char], from: Int, at: Int, next: Int, allowed: Allowances) {
  require 0 <= from <= at < next <= chars.size
  require is_seen(chars[at], allowed) and seen(chars[at + 1..next], allowed).is_empty()
  claim seen(chars[from..next], allowed)
    == seen(chars[from..at], allowed) + [seen_as(chars[at], allowed)]
}

fn next_char(chars: [Char], from: Int, allowed: Allowances) -> Int {
  require 0 <= from <= chars.size
  claim from <= result <= chars.size and seen(chars[from..result], allowed).is_empty()
  claim result == chars.size or is_seen(chars[result], allowed)

  if allowed.has(:hidden_marks) { next_visible(chars, from) } else { from }
}

// Only a word's capitals are excused, and not those of a symbol such as Ⅻ.
fn comparable(c: Char, allowed: Allowances) -> Char {
  if allowed.has(:letter_case) and is_in_word(c) { return unicode.fold_char(c) }
  if allowed.has(:digit_forms) { to_western(c) } else { c }
}
