// Finds the first difference that the allowances don't excuse.
import ./allowances { Allowance, Allowances, lenient }
import ./characters { is_hidden, is_space, next_visible }
import ./columns
import ./exactness { is_first_difference, names_right_lines }
import ./lines { Line }
import ./matching { gist, matches }
import ./rows { Row, is_ascending, is_first_stray, is_in_excess, left_over, rows_of, rows_shared }

// A character in an original text. Both indexes count from 0, and either may be just past the end,
// where something is missing.
pub data Place { line: Int, column: Int = 0 }

pub type Problem =
  | changed
  | missing(has_a_copy: Bool)
  | extra
  | repeated(first_line: Int)
  | misplaced(due_line: Int)

pub data Difference {
  problem: Problem,
  actual: Place,
  // This is none for a line that shouldn't be there at all.
  expected: Place? = none,
  // For a changed line, the allowance that would get past this character. A space that only leads
  // to a missing or extra value isn't put down to spacing.
  cause: Allowance? = none,
}

pub fn first_difference(expected: [Line], actual: [Line], allowed: Allowances) -> Difference? {
  claim (result is none) == matches(expected, actual, allowed)
  claim is_first_difference(expected, actual, allowed, result)

  if matches(expected, actual, allowed) { return none }
  found = locate(expected, actual, allowed)
  (:changed, some(aim)) = (found.problem, found.expected) else return found
  due = expected[aim.line]
  here = actual[found.actual.line]
  (left, right) = columns.parting(due, here, allowed)
  Difference {
    problem: :changed,
    actual: Place { line: found.actual.line, column: right },
    expected: Place { line: aim.line, column: left },
    cause: cause_of(due, here, allowed),
  }
}

// Given what's left of two lines from where they part, whether one has ended and the other goes on
// to a space and a further value.
pub fn is_gap_before_value(wanted: [Char], printed: [Char]) -> Bool {
  stops_short(printed, wanted) or stops_short(wanted, printed)
}

fn stops_short(one: [Char], other: [Char]) -> Bool {
  one.all(is_hidden)
    and other.get(next_visible(other, 0)) is some(next)
    and is_space(next)
    and other.any(c => not is_space(c) and not is_hidden(c))
}

fn cause_of(due: Line, here: Line, allowed: Allowances) -> Allowance? {
  parting = columns.parting(due, here, allowed)
  is_gap = is_gap_before_value(due.chars[parting.0..], here.chars[parting.1..])
  for more in Allowance.all {
    if more == :spacing and is_gap { continue }
    if columns.parting(due, here, allowed.plus(more)) != parting { return more }
  }

  is_blank = gist(due.tokens, lenient).is_empty() or gist(here.tokens, lenient).is_empty()
  if is_blank { :blank_lines } else { none }
}

// Finds the line, and leaves the character to the caller.
fn locate(expected: [Line], actual: [Line], allowed: Allowances) -> Difference {
  proved require not matches(expected, actual, allowed)
  claim names_right_lines(expected, actual, allowed, result)
  claim result.actual.column == 0 and (result.expected?.column else 0) == 0

  (wanted, printed) = (rows_of(expected, allowed), rows_of(actual, allowed))
  if allowed.has(:line_order) { return in_any_order(wanted, printed, actual.size) }
  in_order(wanted, printed, rows_shared(wanted, printed), actual.size)
}

// That the difference is at this row, or at `end` if there's none, with a problem that fits there.
spec fn blames(found: Difference, printed: [Row], at: Int, end: Int) -> Bool {
  here = printed.get(at)
    else return found.actual == Place { line: end }
      and found.problem is :missing(_)
      and found.expected is not none

  found.actual == Place { line: here.line } and match found.problem {
    :missing(_) | :changed => found.expected is not none
    :extra => true
    :repeated(first) => any row in printed {
      row.line == first and first < here.line and row.gist == here.gist
    }
    :misplaced(later) => any row in printed { row.line == later and later > here.line }
  }
}

// `at` is the first row at which the two differ.
fn in_order(wanted: [Row], printed: [Row], at: Int, end: Int) -> Difference {
  proved require is_ascending(printed)
  claim blames(result, printed, at, end)
  claim if result.expected is some(due) {
    0 <= at < wanted.size and due == Place { line: wanted[at].line }
  }

  due = wanted.get(at) else return surplus(printed[at], printed)
  here = printed.get(at) else return missing(due, end, printed)
  if due.essence == here.essence { return changed(due, here) }

  is_spare = copies(here, printed) > copies(here, wanted)
  is_lacking = copies(due, printed) < copies(due, wanted)
  if not is_spare and not is_lacking {
    later = printed[at + 1..].first_where(row => row.gist == due.gist)
      else printed[at + 1..].first_where(row => row.essence == due.essence)
      else panic("it's not lacking")
    return Difference { ..changed(due, here), problem: :misplaced(later.line) }
  }

  excess = printed.size - wanted.size
  if is_spare and excess > 0 and has_closer(printed[at..at + excess + 1], due, here) {
    return surplus(here, printed)
  }

  if is_lacking and excess < 0 and has_closer(wanted[at..at - excess + 1], here, due) {
    return missing(due, here.line, printed)
  }

  changed(due, here)
}

fn in_any_order(wanted: [Row], printed: [Row], end: Int) -> Difference {
  claim any at in 0..=printed.size {
    is_first_stray(printed, wanted, at) and blames(result, printed, at, end)
  }

  claim result.problem is not :misplaced(_)
  claim if result.expected is some(due) {
    any row in wanted {
      due == Place { line: row.line } and is_in_excess(row, wanted, printed)
    }
  }

  (lacking, strays) = (left_over(wanted, printed), left_over(printed, wanted))
  stray = strays.first() else return missing(lacking[0], end, printed)
  aim = lacking.min_by(row => -likeness(row, stray)) else return surplus(stray, printed)
  is_repeat = wanted.any(row => row.gist == stray.gist)
  is_unneeded = strays.size > lacking.size and has_closer(strays, aim, stray)
  if is_repeat or is_unneeded { surplus(stray, printed) } else { changed(aim, stray) }
}

fn copies(row: Row, among: [Row]) -> Int { among.count(other => other.essence == row.essence) }

fn has_closer(candidates: [Row], target: Row, rival: Row) -> Bool {
  to_beat = likeness(rival, target)
  candidates.any(row => likeness(row, target) > to_beat)
}

// The percentage of two lines that they share at their starts and ends.
fn likeness(a: Row, b: Row) -> Int {
  if a.essence == b.essence { return 100 }
  ends = a.essence.common_prefix(b.essence).size + a.essence.common_suffix(b.essence).size
  shared = min(ends, min(a.essence.size, b.essence.size))
  200 * shared / (a.essence.size + b.essence.size)
}

fn changed(due: Row, here: Row) -> Difference {
  Difference {
    problem: :changed,
    actual: Place { line: here.line },
    expected: Place { line: due.line },
  }
}

fn missing(due: Row, line: Int, printed: [Row]) -> Difference {
  problem = Problem.missing(not due.essence.is_empty() and printed.any(row => row.gist == due.gist))
  Difference { problem, actual: Place { line }, expected: Place { line: due.line } }
}

fn surplus(here: Row, printed: [Row]) -> Difference {
  actual = Place { line: here.line }
  earlier = printed.find_where(row => row.line < here.line and row.gist == here.gist)
  if earlier is some(first) and not here.essence.is_empty() {
    return Difference { problem: :repeated(printed[first].line), actual }
  }

  Difference { problem: :extra, actual }
}
