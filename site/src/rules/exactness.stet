// What it means for feedback to point to the exact place. Only claims use these definitions.
import ./allowances { Allowances }
import ./difference { Difference }
import ./lines { Line }
import ./matching { Gist, gist, gists }

pub spec fn names_right_lines(
  expected: [Line],
  actual: [Line],
  allowed: Allowances,
  found: Difference,
) -> Bool {
  at = found.actual.line
  is_first_wrong_line(expected, actual, allowed, at)
    and if found.expected is some(due) { is_due(expected, actual, allowed, due.line) }
    and match found.problem {
      :missing(_) => found.expected is not none
      :changed => at < actual.size and found.expected is not none
      :extra => at < actual.size
      :repeated(first) => 0 <= first < at < actual.size
        and gist(actual[first].tokens, allowed) == gist(actual[at].tokens, allowed)
      :misplaced(later) => at < later < actual.size and not allowed.has(:line_order)
    }
}

// The lines above this one could begin a matching output, and with this one they couldn't. If all
// of them could, the place is just past the end.
pub spec fn is_first_wrong_line(
  expected: [Line],
  actual: [Line],
  allowed: Allowances,
  at: Int,
) -> Bool {
  wanted = gists(expected, allowed)
  0 <= at <= actual.size
    and could_begin(wanted, gists(actual[..at], allowed), allowed)
    and if at < actual.size {
      not could_begin(wanted, gists(actual[..at + 1], allowed), allowed)
    }
}

spec fn could_begin(wanted: [Gist], printed: [Gist], allowed: Allowances) -> Bool {
  if allowed.has(:line_order) { is_within(printed, wanted) } else { printed.is_prefix_of(wanted) }
}

pub spec fn is_within(part: [Gist], whole: [Gist]) -> Bool {
  every line: Gist { part.count_of(line) <= whole.count_of(line) }
}

// In order, this expected line is the first that's unmatched. In any order, it's printed too
// seldom.
spec fn is_due(expected: [Line], actual: [Line], allowed: Allowances, at: Int) -> Bool {
  if not 0 <= at < expected.size { return false }
  if not allowed.has(:line_order) { return is_first_wrong_line(actual, expected, allowed, at) }
  line = gist(expected[at].tokens, allowed)
  gists(actual, allowed).count_of(line) < gists(expected, allowed).count_of(line)
}
