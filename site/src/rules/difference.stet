// Finds the first difference that the allowances don't excuse.
import ./allowances { Allowance, Allowances, lenient }
import ./columns
import ./lines { Line }
import ./matching { Gist, gist, line_counts, matches, tally }

// A character in an original text. Both indexes count from 0, and either may be just past the end,
// where something is missing.
pub data Place { line: Int, column: Int = 0 }

pub type Problem =
  | changed
  | missing(has_a_copy: Bool)
  | extra
  | repeated(first_line: Int)
  | misplaced(due_line: Int)

pub data Difference {
  problem: Problem,
  actual: Place,
  // This is none for a line that shouldn't be there at all.
  expected: Place? = none,
  // For a changed line, the allowance that would get past this character.
  cause: Allowance? = none,
}

// A line that counts. `essence` is what it says with everything allowed, and helps to guess which
// expected line a student was aiming at.
data Row { line: Int, gist: Gist, essence: Text }

pub fn first_difference(expected: [Line], actual: [Line], allowed: Allowances) -> Difference? {
  claim (result is none) == matches(expected, actual, allowed)

  if matches(expected, actual, allowed) { return none }
  locate(expected, actual, allowed)
}

fn locate(expected: [Line], actual: [Line], allowed: Allowances) -> Difference {
  (wanted, printed) = (rows(expected, allowed), rows(actual, allowed))
  found = if allowed.has(:line_order) {
    in_any_order(wanted, printed, actual.size)
  } else {
    in_order(wanted, printed, actual.size)
  }

  (:changed, some(aim)) = (found.problem, found.expected) else return found
  due = expected[aim.line]
  here = actual[found.actual.line]
  (left, right) = columns.parting(due, here, allowed)
  Difference {
    problem: :changed,
    actual: Place { line: found.actual.line, column: right },
    expected: Place { line: aim.line, column: left },
    cause: Allowance.all.first_where(
      more => columns.parting(due, here, allowed.plus(more)) != (left, right)
    ),
  }
}

fn rows(output: [Line], allowed: Allowances) -> List<Row> {
  var found = List<Row>()
  for at, line in output {
    essence = gist(line.tokens, lenient).map(token => token.core).join(" ")
    row = Row { line: at, gist: gist(line.tokens, allowed), essence }
    if line_counts(row.gist, allowed) { found.push(row) }
  }

  found
}

fn in_order(wanted: [Row], printed: [Row], end: Int) -> Difference {
  var at = 0
  while at < min(wanted.size, printed.size) and wanted[at].gist == printed[at].gist { at += 1 }
  due = wanted.get(at) else return surplus(printed[at], printed)
  here = printed.get(at) else return missing(due, end, printed)
  if due.essence == here.essence { return changed(due, here) }

  is_spare = copies(here, printed) > copies(here, wanted)
  is_lacking = copies(due, printed) < copies(due, wanted)
  if not is_spare and not is_lacking {
    later =
      printed[at..].first_where(row => row.essence == due.essence) else panic("it's not lacking")
    return Difference { ..changed(due, here), problem: :misplaced(later.line) }
  }

  excess = printed.size - wanted.size
  if is_spare and excess > 0 and has_closer(printed[at..at + excess + 1], due, here) {
    return surplus(here, printed)
  }

  if is_lacking and excess < 0 and has_closer(wanted[at..at - excess + 1], here, due) {
    return missing(due, here.line, printed)
  }

  changed(due, here)
}

fn in_any_order(wanted: [Row], printed: [Row], end: Int) -> Difference {
  (lacking, strays) = (left_over(wanted, printed), left_over(printed, wanted))
  stray = strays.first() else return missing(lacking[0], end, printed)
  aim = lacking.min_by(row => -likeness(row, stray)) else return surplus(stray, printed)
  is_repeat = wanted.any(row => row.gist == stray.gist)
  is_unneeded = strays.size > lacking.size and has_closer(strays, aim, stray)
  if is_repeat or is_unneeded { surplus(stray, printed) } else { changed(aim, stray) }
}

// Each of `others` cancels just one row, and the earliest copies go first.
fn left_over(all: [Row], others: [Row]) -> List<Row> {
  var unused = tally(others.map(row => row.gist)), left = List<Row>()
  for row in all {
    edit count = unused.get_or_insert(row.gist, 0)
    if count > 0 { count -= 1 } else { left.push(row) }
  }

  left
}

fn copies(row: Row, among: [Row]) -> Int { among.count(other => other.essence == row.essence) }

fn has_closer(candidates: [Row], target: Row, rival: Row) -> Bool {
  to_beat = likeness(rival, target)
  candidates.any(row => likeness(row, target) > to_beat)
}

// The percentage of two lines that they share at their starts and ends.
fn likeness(a: Row, b: Row) -> Int {
  if a.essence == b.essence { return 100 }
  ends = a.essence.common_prefix(b.essence).size + a.essence.common_suffix(b.essence).size
  shared = min(ends, min(a.essence.size, b.essence.size))
  200 * shared / (a.essence.size + b.essence.size)
}

fn changed(due: Row, here: Row) -> Difference {
  Difference {
    problem: :changed,
    actual: Place { line: here.line },
    expected: Place { line: due.line },
  }
}

fn missing(due: Row, line: Int, printed: [Row]) -> Difference {
  problem = Problem.missing(not due.essence.is_empty() and copies(due, printed) > 0)
  Difference { problem, actual: Place { line }, expected: Place { line: due.line } }
}

fn surplus(here: Row, printed: [Row]) -> Difference {
  actual = Place { line: here.line }
  earlier = printed.find_where(row => row.line < here.line and row.gist == here.gist)
  if earlier is some(first) and not here.essence.is_empty() {
    return Difference { problem: :repeated(printed[first].line), actual }
  }

  Difference { problem: :extra, actual }
}
