// Quotes a line in a message: cuts it to length, and puts brackets round the place of a difference.
import ../direction/bidi
import ../direction/scripts { is_basic_arabic }
import ../rules/characters { is_digit, is_point }
import ./visible { show }

const quoted_reach = 40

// The part of a line around one character, which is put in brackets. At the end of the line, the
// brackets are empty.
pub fn quote(line: [Char], column: Int) -> Text {
  (first, after) = spot(line, column)
  (from, to) = (max(first - quoted_reach, 0), min(after + quoted_reach, line.size))
  opening = if from > 0 { "…" } else { "" }
  closing = if to < line.size { "…" } else { "" }
  part = line[from..to]
  (start, end) = widened(part, first - from, after - from)
  "{opening}{with_brackets(part, start, end)}{closing}"
}

fn with_brackets(line: [Char], start: Int, end: Int) -> Text {
  "{show(line[..start])}⟦{show(line[start..end])}⟧{show(line[end..])}"
}

const longest_number = 2 * quoted_reach + 1

// The character or, on a line with Arabic in it, its whole number, unless that's too long to quote.
fn spot(line: [Char], column: Int) -> (Int, Int) {
  require 0 <= column <= line.size
  claim 0 <= result.0 <= column and min(column + 1, line.size) <= result.1 <= line.size
  claim result.1 - result.0 <= longest_number
  claim result == (column, min(column + 1, line.size))
    or (line.any(is_basic_arabic) and every at in result.0..result.1 { is_in_number(line[at]) })

  var start = column, end = min(column + 1, line.size)
  if line[start..end].any(is_in_number) and line.any(is_basic_arabic) {
    while start > 0 and is_in_number(line[start - 1]) { start -= 1 }
    while end < line.size and is_in_number(line[end]) { end += 1 }
  }

  if end - start > longest_number { (column, column + 1) } else { (start, end) }
}

// Brackets can change the order in which mixed text is drawn. If they would here, they take in as
// few whole words as will stop that. Round the whole line, they never do.
fn widened(line: [Char], start: Int, end: Int) -> (Int, Int) {
  require 0 <= start <= end <= line.size
  claim 0 <= result.0 <= start and end <= result.1 <= line.size
  claim result == (0, line.size) or keeps_order(line, result.0, result.1)
  claim if keeps_order(line, start, end) { result == (start, end) }

  if keeps_order(line, start, end) { return (start, end) }
  for width in end - start..line.size {
    for from in max(end - width, 0)..=min(start, line.size - width) {
      to = from + width
      is_whole_words = (from == 0 or line[from - 1] == ' ') and (to == line.size or line[to] == ' ')
      if is_whole_words and keeps_order(line, from, to) { return (from, to) }
    }
  }

  (0, line.size)
}

// A printed bracket has a stand-in, so any that's left is one of ours.
fn keeps_order(line: [Char], start: Int, end: Int) -> Bool {
  marked = with_brackets(line, start, end).char_list()
  kept = List.filled_by(marked.size, at => at).filter(at => marked[at] is not '⟦' | '⟧')
  bidi.drawn_order(marked).filter(at => marked[at] is not '⟦' | '⟧')
    == bidi.drawn_order(show(line).char_list()).map(at => kept[at])
}

fn is_in_number(c: Char) -> Bool { is_digit(c) or is_point(c) }

expect quote("a b".char_list(), 1) == "a⟦␣⟧b"
expect quote("ab".char_list(), 2) == "ab⟦⟧"
expect quote("x".repeat(100).char_list(), 50) == "…{"x".repeat(40)}⟦x⟧{"x".repeat(40)}…"
expect quote("sum 12.5".char_list(), 5) == "sum␣1⟦2⟧.5"
expect quote("sum ١٢٫٥".char_list(), 5) == "sum␣⟦١٢٫٥⟧"
