// A wrong output's first difference may be a small slip, with a real mistake behind it. So the page
// also finds its lasting difference, the first that no allowance would excuse. That's shown as a
// second difference, unless it's at a place that the first one has already blamed.
import ./allowances { Allowances, lenient }
import ./difference { Difference, first_difference, is_gap_before_value }
import ./fairness { is_first_lasting }
import ./lines { Line }
import ./matching { Gist, allowing_more_keeps_a_match, gist, gists, matches }

// Which of its two places a difference tells the student to mend.
pub data Blame { printed: Bool = false, expected: Bool = false }

pub fn is_already_blamed(lasting: Difference, first: Difference, blame: Blame) -> Bool {
  (blame.printed and lasting.actual == first.actual)
    or (blame.expected and lasting.expected == first.expected)
}

pub fn blame_of(first: Difference, expected: [Line], actual: [Line]) -> Blame {
  match first.problem {
    // A missing line has no one place in the student's text.
    :missing(_) => Blame { expected: true }
    // A gap is no mistake in itself, and the value after it has yet to be named.
    :changed if is_at_gap(first, expected, actual) => Blame {}
    // A student who prints 2, 3, 4 for 1, 2, 3 is asked for the 1 once, and not again at the 4.
    :changed if first.cause is none => Blame { printed: true, expected: true }
    else => Blame { printed: true }
  }
}

fn is_at_gap(found: Difference, expected: [Line], actual: [Line]) -> Bool {
  (here, some(due)) = (found.actual, found.expected) else return false
  (wanted, printed) = (expected[due.line].chars, actual[here.line].chars)
  is_gap_before_value(wanted[due.column..], printed[here.column..])
}

// Lines are compared in order if they can be. Otherwise one wrong "yes" among many would be blamed
// on the last of them.
pub fn first_lasting(expected: [Line], actual: [Line], allowed: Allowances) -> Difference? {
  claim if not matches(expected, actual, lenient) {
    is_first_lasting(expected, actual, allowed, result)
  }

  if not allowed.has(:line_order) {
    proof allowing_more_keeps_a_match(expected, actual, lenient.minus(:line_order), lenient)
    in_order = try first_difference(expected, actual, lenient.minus(:line_order))
    if outlasts_reordering(in_order, expected, actual) { return in_order }
  }

  first_difference(expected, actual, lenient)
}

fn outlasts_reordering(found: Difference, expected: [Line], actual: [Line]) -> Bool {
  (wanted, printed) = (gists(expected, lenient), gists(actual, lenient))
  if found.expected is some(due) and excess(expected[due.line], wanted, printed) >= 0 {
    return false
  }

  found.problem is :missing(_) or excess(actual[found.actual.line], wanted, printed) > 0
}

// How many more times a line was printed than it's wanted.
fn excess(line: Line, wanted: [Gist], printed: [Gist]) -> Int {
  said = gist(line.tokens, lenient)
  printed.count(other => other == said) - wanted.count(other => other == said)
}
