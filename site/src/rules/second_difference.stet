// A wrong output's first difference may be a small slip, with a real mistake behind it. So the page
// also looks for a lasting difference, which is one that no allowance would excuse.
import ./allowances { Allowances, lenient }
import ./difference { Difference, first_difference }
import ./fairness { is_first_lasting }
import ./lines { Line }
import ./matching { Gist, allowing_more_keeps_a_match, gist, gists, matches }

// Lines are compared in order if they can be. Otherwise one wrong "yes" among many would be blamed
// on the last of them.
pub fn first_lasting(expected: [Line], actual: [Line], allowed: Allowances) -> Difference? {
  claim if not matches(expected, actual, lenient) {
    is_first_lasting(expected, actual, allowed, result)
  }

  if not allowed.has(:line_order) {
    proof allowing_more_keeps_a_match(expected, actual, lenient.minus(:line_order), lenient)
    in_order = try first_difference(expected, actual, lenient.minus(:line_order))
    if outlasts_reordering(in_order, expected, actual) { return in_order }
  }

  first_difference(expected, actual, lenient)
}

fn outlasts_reordering(found: Difference, expected: [Line], actual: [Line]) -> Bool {
  (wanted, printed) = (gists(expected, lenient), gists(actual, lenient))
  if found.expected is some(due) and excess(expected[due.line], wanted, printed) >= 0 {
    return false
  }

  found.problem is :missing(_) or excess(actual[found.actual.line], wanted, printed) > 0
}

// How many more times a line was printed than it's wanted.
fn excess(line: Line, wanted: [Gist], printed: [Gist]) -> Int {
  said = gist(line.tokens, lenient)
  printed.count(other => other == said) - wanted.count(other => other == said)
}
