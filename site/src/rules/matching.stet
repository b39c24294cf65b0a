// The rule that says whether an output matches the expected one, under some allowances.
import ./allowances { Allowances }
import ./lines { Line }
import ./tokens { Token }

// What's left of a line to compare, once the allowances have been applied.
pub type Gist = List<Token>

pub fn matches(expected: [Line], actual: [Line], allowed: Allowances) -> Bool {
  spec wanted = gists(expected, allowed)
  spec printed = gists(actual, allowed)
  claim result
    == if allowed.has(:line_order) { is_permutation(wanted, printed) } else { wanted == printed }

  // Whatever is allowed, a missing or repeated line is never excused.
  claim if result {
    every line: Gist { printed.count_of(line) == wanted.count_of(line) }
  }

  claim if result and not allowed.has(:blank_lines) { actual.size == expected.size }

  (left, right) = (gists(expected, allowed), gists(actual, allowed))
  if left.size != right.size { return false }
  left == right or (allowed.has(:line_order) and are_reordered(left, right))
}

fn are_reordered(left: [Gist], right: [Gist]) -> Bool {
  claim result == is_permutation(left, right)

  (in_left, in_right) = (tally(left), tally(right))
  left.all(line => (in_left.get(line) else 0) == (in_right.get(line) else 0))
    and right.all(line => (in_left.get(line) else 0) == (in_right.get(line) else 0))
}

// How many times each line occurs.
pub fn tally(all: [Gist]) -> Map<Gist, Int> {
  claim every line: Gist { (result.get(line) else 0) == all.count_of(line) }

  var counts = Map<Gist, Int>()
  for at, line in all {
    invariant every other: Gist { (counts.get(other) else 0) == all[..at].count_of(other) }

    counts.get_or_insert(line, 0) += 1
  }

  counts
}

pub fn gists(output: [Line], allowed: Allowances) -> List<Gist> {
  output.map(line => gist(line.tokens, allowed)).filter(line => line_counts(line, allowed))
}

pub fn line_counts(line: [Token], allowed: Allowances) -> Bool {
  // A line that says anything is never skipped.
  claim if line.any(is_content) { result }

  not allowed.has(:blank_lines) or line.any(token => token.kind != :space)
}

pub spec fn is_content(token: Token) -> Bool { token.kind is :word | :number | :symbol }

pub fn gist(line: [Token], allowed: Allowances) -> Gist {
  line.filter(token => token_counts(token, allowed)).map(token => relax(token, allowed))
}

pub fn token_counts(token: Token, allowed: Allowances) -> Bool {
  match token.kind {
    :space => not allowed.has(:spacing)
    :hidden => not allowed.has(:hidden_marks)
    :sign_of_zero => not allowed.has(:rounding)
    :word | :number | :symbol => true
  }
}

// Blanks out the details that the allowances excuse.
pub fn relax(token: Token, allowed: Allowances) -> Token {
  Token {
    kind: token.kind,
    core: token.core,
    cased: if allowed.has(:letter_case) { "" } else { token.cased },
    unrounded: if allowed.has(:rounding) { "" } else { token.unrounded },
    forms: if allowed.has(:digit_forms) { "" } else { token.forms },
    has_spare_stop: token.has_spare_stop
      and not allowed.has(:digit_forms)
      and not allowed.has(:rounding),
    marks: if allowed.has(:hidden_marks) { "" } else { token.marks },
  }
}

// No allowance adds, drops, moves or replaces a word, a number or a symbol within a line.
pub proof fn gist_keeps_content(line: [Token], allowed: Allowances) {
  claim content(gist(line, allowed)) == content(line)

  if line.size > 0 { gist_keeps_content(line[..line.size - 1], allowed) }
}

spec fn content(line: [Token]) -> [Text] { line.filter(is_content).map(token => token.core) }

// Allowing more never fails an output that passed.
pub proof fn allowing_more_keeps_a_match(
  expected: [Line],
  actual: [Line],
  fewer: Allowances,
  more: Allowances,
) {
  claim if more.includes(fewer) and matches(expected, actual, fewer) {
    matches(expected, actual, more)
  }

  if not more.includes(fewer) { return }
  gists_twice(expected, fewer, more)

  // Both outputs go through the same further step.
  gists_twice(actual, fewer, more)
  (wanted, printed) = (gists(expected, fewer), gists(actual, fewer))
  permutation_map(wanted, printed, line => gist(line, more))

  // Dropping the lines that have become blank takes the same ones from each.
  permutation_filter(
    wanted.map(line => gist(line, more)),
    printed.map(line => gist(line, more)),
    line => line_counts(line, more),
  )
}

// Applying a few allowances and then more of them is the same as applying them all at once.
proof fn gists_twice(output: [Line], fewer: Allowances, more: Allowances) {
  require more.includes(fewer)
  claim gists(output, more)
    == gists(output, fewer).map(line => gist(line, more)).filter(line => line_counts(line, more))

  last = output.last() else return
  gists_twice(output[..output.size - 1], fewer, more)
  gist_twice(last.tokens, fewer, more)
}

proof fn gist_twice(line: [Token], fewer: Allowances, more: Allowances) {
  require more.includes(fewer)
  claim gist(gist(line, fewer), more) == gist(line, more)
  claim if line_counts(gist(line, more), more) { line_counts(gist(line, fewer), fewer) }

  if line.size > 0 { gist_twice(line[..line.size - 1], fewer, more) }
}
