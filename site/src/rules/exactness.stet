// What it means for feedback to point to the exact place. Only claims use these definitions.
import unicode
import ./allowances { Allowances }
import ./characters { is_hidden, is_in_word, to_western }
import ./difference { Difference }
import ./lines { Line }
import ./matching { Gist, gist, gists, is_content, matches, relax, token_counts }
import ./tokens { Token }

// There's a difference just when the outputs don't match, and it's the first one that remains.
pub spec fn is_first_difference(
  expected: [Line],
  actual: [Line],
  allowed: Allowances,
  difference: Difference?,
) -> Bool {
  found = difference else return matches(expected, actual, allowed)
  not matches(expected, actual, allowed)
    and names_right_lines(expected, actual, allowed, found)
    and if found.problem == :changed and found.expected is some(due) {
      parts_at(
        expected[due.line],
        due.column,
        actual[found.actual.line],
        found.actual.column,
        allowed,
      )
    } else {
      found.actual.column == 0 and (found.expected?.column else 0) == 0
    }
}

pub spec fn names_right_lines(
  expected: [Line],
  actual: [Line],
  allowed: Allowances,
  found: Difference,
) -> Bool {
  at = found.actual.line
  is_first_wrong_line(expected, actual, allowed, at)
    and if found.expected is some(due) { is_due(expected, actual, allowed, due.line) }
    and match found.problem {
      :missing(_) => found.expected is not none
      :changed => at < actual.size and found.expected is not none
      :extra => at < actual.size
      :repeated(first) => 0 <= first < at < actual.size
        and gist(actual[first].tokens, allowed) == gist(actual[at].tokens, allowed)
      :misplaced(later) => at < later < actual.size and not allowed.has(:line_order)
    }
}

// The lines above this one could begin a matching output, and with this one they couldn't. If all
// of them could, the place is just past the end.
spec fn is_first_wrong_line(
  expected: [Line],
  actual: [Line],
  allowed: Allowances,
  at: Int,
) -> Bool {
  wanted = gists(expected, allowed)
  0 <= at <= actual.size
    and could_begin(wanted, gists(actual[..at], allowed), allowed)
    and if at < actual.size {
      not could_begin(wanted, gists(actual[..at + 1], allowed), allowed)
    }
}

spec fn could_begin(wanted: [Gist], printed: [Gist], allowed: Allowances) -> Bool {
  if allowed.has(:line_order) { is_within(printed, wanted) } else { printed.is_prefix_of(wanted) }
}

pub spec fn is_within(part: [Gist], whole: [Gist]) -> Bool {
  every line: Gist { part.count_of(line) <= whole.count_of(line) }
}

// In order, this expected line is the first that's unmatched. In any order, it's printed too
// seldom.
spec fn is_due(expected: [Line], actual: [Line], allowed: Allowances, at: Int) -> Bool {
  if not 0 <= at < expected.size { return false }
  if not allowed.has(:line_order) { return is_first_wrong_line(actual, expected, allowed, at) }
  outnumbers(expected, at, actual, allowed)
}

// No reordering would mend this: the printed line is there too often, and the expected one too
// seldom.
pub spec fn is_wrong_in_any_order(
  expected: [Line],
  actual: [Line],
  allowed: Allowances,
  found: Difference,
) -> Bool {
  (found.problem is :missing(_) or outnumbers(actual, found.actual.line, expected, allowed))
    and if found.expected is some(due) { outnumbers(expected, due.line, actual, allowed) }
}

spec fn outnumbers(output: [Line], at: Int, other: [Line], allowed: Allowances) -> Bool {
  if not 0 <= at < output.size { return false }
  line = gist(output[at].tokens, allowed)
  gists(other, allowed).count_of(line) < gists(output, allowed).count_of(line)
}

// Two lines part at characters that really differ, from the first tokens that do.
pub spec fn parts_at(expected: Line, i: Int, actual: Line, j: Int, allowed: Allowances) -> Bool {
  chars_differ(expected.chars, i, actual.chars, j, allowed)
    and any left in 0..=expected.tokens.size {
      any right in 0..=actual.tokens.size {
        tokens_first_differ(expected.tokens, left, actual.tokens, right, allowed)
          and if is_numeric_case(expected.tokens.get(left), actual.tokens.get(right), allowed) {
            is_past_content(expected, left, i) and is_past_content(actual, right, j)
          } else {
            expected.start_of(left) <= i
              and actual.start_of(right) <= j
              and seen(expected.chars[expected.start_of(left)..i], allowed)
                == seen(actual.chars[actual.start_of(right)..j], allowed)
          }
      }
    }
}

// All that comes before these tokens matches. They both count, and they don't match.
pub spec fn tokens_first_differ(
  wanted: [Token],
  left: Int,
  printed: [Token],
  right: Int,
  allowed: Allowances,
) -> Bool {
  0 <= left <= wanted.size
    and 0 <= right <= printed.size
    and gist(wanted[..left], allowed) == gist(printed[..right], allowed)
    and (left == wanted.size or token_counts(wanted[left], allowed))
    and (right == printed.size or token_counts(printed[right], allowed))
    and if left < wanted.size and right < printed.size {
      relax(wanted[left], allowed) != relax(printed[right], allowed)
    }
}

// Neither is an allowed hidden mark, and unless a line has ended, no allowance makes them the same.
pub spec fn chars_differ(
  wanted: [Char],
  i: Int,
  printed: [Char],
  j: Int,
  allowed: Allowances,
) -> Bool {
  0 <= i <= wanted.size
    and 0 <= j <= printed.size
    and (i == wanted.size or is_seen(wanted[i], allowed))
    and (j == printed.size or is_seen(printed[j], allowed))
    and if i < wanted.size and j < printed.size {
      seen_as(wanted[i], allowed) != seen_as(printed[j], allowed)
    }
}

// Some characters, with the allowances that go one character at a time applied.
pub spec fn seen(chars: [Char], allowed: Allowances) -> [Char] {
  chars.filter(c => is_seen(c, allowed)).map(c => seen_as(c, allowed))
}

pub spec fn is_seen(c: Char, allowed: Allowances) -> Bool {
  not (allowed.has(:hidden_marks) and is_hidden(c))
}

pub spec fn seen_as(c: Char, allowed: Allowances) -> Char {
  if allowed.has(:letter_case) and is_in_word(c) {
    unicode.fold_char(c)
  } else if allowed.has(:digit_forms) {
    to_western(c)
  } else {
    c
  }
}

// At a minus, or between numbers that round alike, the place isn't simply the next character that
// differs. There the claim only bounds it, and tests say exactly where it is.
spec fn is_numeric_case(wanted: Token?, printed: Token?, allowed: Allowances) -> Bool {
  (some(a), some(b)) = (wanted, printed) else return false
  a.core == "-"
    or b.core == "-"
    or (allowed.has(:rounding) and a.kind == :number and a.core == b.core)
}

// This column is beyond each word, number and symbol that comes before this token.
spec fn is_past_content(line: Line, token: Int, column: Int) -> Bool {
  every before in 0..token {
    if is_content(line.tokens[before]) { line.start_of(before + 1) <= column }
  }
}
