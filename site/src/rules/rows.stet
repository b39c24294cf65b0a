// The lines of an output that count, and how those of two outputs pair up.
import ./allowances { Allowances, lenient }
import ./exactness { is_within }
import ./lines { Line }
import ./matching { Gist, gist, gists, line_counts, tally }

// A line that counts. `essence` is what it says with everything allowed, and helps to guess which
// expected line a student was aiming at.
pub data Row { line: Int, gist: Gist, essence: Text }

pub spec fn gists_of(all: [Row]) -> [Gist] { all.map(row => row.gist) }

pub spec fn is_ascending(all: [Row]) -> Bool {
  every later in 0..all.size {
    every earlier in 0..later { all[earlier].line < all[later].line }
  }
}

pub fn rows_of(output: [Line], allowed: Allowances) -> List<Row> {
  claim gists_of(result) == gists(output, allowed) and is_ascending(result)
  claim every at, row in result { comes_from(row, at, output, allowed) }

  var found = List<Row>()
  for at, line in output {
    invariant gists_of(found) == gists(output[..at], allowed) and is_ascending(found)
    invariant every index, row in found {
      row.line < at and comes_from(row, index, output, allowed)
    }

    essence = gist(line.tokens, lenient).map(token => token.core).join(" ")
    row = Row { line: at, gist: gist(line.tokens, allowed), essence }
    if line_counts(row.gist, allowed) { found.push(row) }
  }

  found
}

// That this row was made from its line, and that just `at` lines above it count.
spec fn comes_from(row: Row, at: Int, output: [Line], allowed: Allowances) -> Bool {
  0 <= row.line < output.size
    and row.gist == gist(output[row.line].tokens, allowed)
    and gists(output[..row.line], allowed).size == at
    and gists(output[..row.line + 1], allowed).size == at + 1
    and gists(output[..row.line], allowed).is_prefix_of(gists(output, allowed))
    and gists(output[..row.line + 1], allowed).is_prefix_of(gists(output, allowed))
}

// How many rows match before the first that doesn't.
pub fn rows_shared(wanted: [Row], printed: [Row]) -> Int {
  claim 0 <= result <= min(wanted.size, printed.size)
  claim every at in 0..result { wanted[at].gist == printed[at].gist }
  claim if result < min(wanted.size, printed.size) { wanted[result].gist != printed[result].gist }

  var at = 0
  while at < min(wanted.size, printed.size) and wanted[at].gist == printed[at].gist { at += 1 }
  at
}

// Each of `others` cancels just one row, and the earliest copies go first.
pub fn left_over(all: [Row], others: [Row]) -> List<Row> {
  claim any at in 0..=all.size {
    is_first_stray(all, others, at) and result.first() == all.get(at)
  }

  claim every row in result { all.has(row) and is_in_excess(row, all, others) }

  var unused = tally(others.map(row => row.gist)), left = List<Row>()
  spec var first = 0
  for at, row in all {
    invariant every line: Gist {
      (unused.get(line) else 0)
        == max(gists_of(others).count_of(line) - gists_of(all)[..at].count_of(line), 0)
    }

    invariant every stray in left { all.has(stray) and is_in_excess(stray, all, others) }
    invariant 0 <= first <= at and is_within(gists_of(all)[..first], gists_of(others))
    invariant if left.is_empty() {
      first == at
    } else {
      first < at and is_first_stray(all, others, first) and left[0] == all[first]
    }

    edit count = unused.get_or_insert(row.gist, 0)
    if count > 0 { count -= 1 } else { left.push(row) }
    spec first += if left.is_empty() { 1 } else { 0 }
  }

  left
}

pub spec fn is_first_stray(all: [Row], others: [Row], at: Int) -> Bool {
  0 <= at <= all.size
    and is_within(gists_of(all)[..at], gists_of(others))
    and if at < all.size { not is_within(gists_of(all)[..at + 1], gists_of(others)) }
}

pub spec fn is_in_excess(row: Row, all: [Row], others: [Row]) -> Bool {
  gists_of(all).count_of(row.gist) > gists_of(others).count_of(row.gist)
}
