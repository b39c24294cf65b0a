// The order of a close-up's cells. The rules are simpler than a browser's, since every character
// gets a cell, and a direction mark is shown but not obeyed.
import unicode
import ../rules/characters { is_digit, is_hidden, is_in_word, is_point, to_western }
import ./bidi { Direction, Level }
import ./scripts { is_arabic_letter, is_european_or_digit, word_direction }

// Both strips run as the expected line's first letter says, or else the printed line's.
pub fn strip_direction(expected: [Char], printed: [Char]) -> Direction {
  first = (expected + printed).first_where(is_letter) else return :left_to_right
  if is_arabic_letter(first) { :right_to_left } else { :left_to_right }
}

fn is_letter(c: Char) -> Bool { unicode.is_letter(c) and not is_hidden(c) }

// A strip's columns, in the order that their cells lie from the side where it starts.
pub fn in_order(line: [Char], columns: [Int], strip: Direction) -> List<Int> {
  levels = columns.map(column => level_of(line, column, strip))
  from_the_left = bidi.reorder(levels).map(at => columns[at])
  if strip == :right_to_left { from_the_left.reversed() } else { from_the_left }
}

fn level_of(line: [Char], column: Int, strip: Direction) -> Level {
  has_character = 0 <= column < line.size
  is_turned = has_character and is_in_stretch(line, column, strip.opposite())
  match (strip, is_turned) {
    (:left_to_right, false) => :left_to_right
    (:right_to_left, true) => :inner_left_to_right
    _ if has_character and is_in_number_or_european_word(line, column) => :inner_left_to_right
    else => :right_to_left
  }
}

// A stretch starts at a letter, and takes in the words of that direction and the numbers after it.
fn is_in_stretch(line: [Char], column: Int, stretch: Direction) -> Bool {
  if last_letter(line, column).map(word_direction) != stretch { return false }
  if is_in_word(line[column]) or is_in_number_or_european_word(line, column) { return true }
  next = line[column..].first_where(c => is_letter(c) or is_digit(c)) else return false
  is_digit(next) or word_direction(next) == stretch
}

// The nearest letter up to this column, other than the e in a number such as 1e-9.
fn last_letter(line: [Char], column: Int) -> Char? {
  for at in reverse 0..=column {
    is_exponent =
      at > 0 and is_digit(line[at - 1]) and line[at..] is ['e' | 'E', '0'..='9' | '-' | '+', ..]
    if is_letter(line[at]) and not is_exponent { return line[at] }
  }

  none
}

// A number takes in its sign, its separators and any hidden marks inside it.
fn is_in_number_or_european_word(line: [Char], column: Int) -> Bool {
  before = line[..column].last_where(c => not is_hidden(c)) else ' '
  after = line[column + 1..].first_where(c => not is_hidden(c)) else ' '
  match to_western(line[column]) {
    '-' | '+' => is_digit(after) or is_point(after)
    '.' => is_digit(after)
    ',' | ':' | '/' => is_digit(before) and is_digit(after)
    '%' => is_digit(before)
    c if is_hidden(c) => [before, after].all(side => is_european_or_digit(side) or is_point(side))
    c => is_european_or_digit(c)
  }
}
