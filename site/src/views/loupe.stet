// A close-up of a difference, with one numbered cell for each character. The cells are in the order
// that they're read, which the browser isn't left to guess.
import unicode
import ../feedback/bidi
import ../feedback/feedback { Texts, line_at }
import ../feedback/visible
import ../rules/characters
import ../rules/difference { Difference, Place }

const cells_before = 7
const cell_count = 13

pub view Loupe(found: Difference, texts: Texts) {
  // Both strips have this many cells before the difference, so that it lines up.
  lead = min(max(found.actual.column, found.expected?.column else 0), cells_before)
  is_leftward = runs_leftward(found, texts)

  <figure class="loupe" class.leftward={is_leftward}>
    <figcaption>
      <strong>"{feedback.where_is(found.actual).english}: "</strong>
      {feedback.what_is(found, texts).english}
    </figcaption>
    if found.problem is not :missing(_) {
      <Strip
        side="printed"
        label="Printed"
        output={texts.actual}
        place={found.actual}
        lead={lead}
        is_leftward={is_leftward}
      />
    }
    if found.expected is some(due) {
      <Strip
        side="wanted"
        label="Expected"
        output={texts.expected}
        place={due}
        lead={lead}
        is_leftward={is_leftward}
      />
    }
  </figure>
}

// A missing line has no printed one, but only a place in front of some other line.
fn runs_leftward(found: Difference, texts: Texts) -> Bool {
  wanted = found.expected.map(due => line_at(texts.expected, due)) else []
  printed = if found.problem is :missing(_) { [] } else { line_at(texts.actual, found.actual) }
  first = (wanted + printed).first_where(is_letter) else return false
  characters.is_arabic(first) or unicode.script(first) == :arabic
}

fn is_letter(c: Char) -> Bool { unicode.is_letter(c) and not characters.is_hidden(c) }

// A strip's columns, in the order that their cells lie from the side where it starts.
fn in_order(line: [Char], columns: [Int], is_leftward: Bool) -> List<Int> {
  levels = columns.map(column => level_of(line, column, is_leftward))
  from_the_left = bidi.reorder(levels).map(at => columns[at])
  if is_leftward { from_the_left.reversed() } else { from_the_left }
}

// Level 1 runs from the right, and 2 runs from the left inside that.
fn level_of(line: [Char], column: Int, is_leftward: Bool) -> Int {
  if not 0 <= column < line.size {
    return if is_leftward { 1 } else { 0 }
  }

  is_against = is_in_stretch(line, column, not is_leftward)
  if is_leftward {
    return if is_against or reads_rightward(line, column) { 2 } else { 1 }
  }

  if not is_against { 0 } else if reads_rightward(line, column) { 2 } else { 1 }
}

// A stretch starts at a letter, and takes in the words of that direction and the numbers after it.
fn is_in_stretch(line: [Char], column: Int, is_leftward: Bool) -> Bool {
  if last_letter(line, column).map(bidi.reads_leftward) != is_leftward { return false }
  if characters.is_in_word(line[column]) or reads_rightward(line, column) { return true }
  next = line[column..].first_where(c => is_letter(c) or characters.is_digit(c)) else return false
  characters.is_digit(next) or bidi.reads_leftward(next) == is_leftward
}

// The nearest letter up to this column, other than the e in a number such as 1e-9.
fn last_letter(line: [Char], column: Int) -> Char? {
  for at in reverse 0..=column {
    is_exponent = at > 0
      and characters.is_digit(line[at - 1])
      and line[at..] is ['e' | 'E', '0'..='9' | '-' | '+', ..]
    if is_letter(line[at]) and not is_exponent { return line[at] }
  }

  none
}

// A number takes in its sign, its separators and any hidden marks inside it.
fn reads_rightward(line: [Char], column: Int) -> Bool {
  before = line[..column].last_where(c => not characters.is_hidden(c)) else ' '
  after = line[column + 1..].first_where(c => not characters.is_hidden(c)) else ' '
  match characters.to_western(line[column]) {
    '-' | '+' => characters.is_digit(after) or characters.is_point(after)
    '.' => characters.is_digit(after)
    ',' | ':' | '/' => characters.is_digit(before) and characters.is_digit(after)
    '%' => characters.is_digit(before)
    c if characters.is_hidden(c) =>
      [before, after].all(side => is_latin_or_digit(side) or characters.is_point(side))
    c => is_latin_or_digit(c)
  }
}

// The scripts that read from the right begin at U+0590.
fn is_latin_or_digit(c: Char) -> Bool {
  characters.is_digit(c) or (c < '\u{590}' and characters.is_in_word(c))
}

view Strip(side: Literal, label: Str, output: Str, place: Place, lead: Int, is_leftward: Bool) {
  line = line_at(output, place)
  columns = List.filled_by(cell_count, offset => place.column - lead + offset)

  <div class="strip {side}" aria-hidden="true">
    <span class="side">{label}<small>" line {place.line + 1}"</small></span>
    <div class="cells" style.--count={cell_count}>
      for column in in_order(line, columns, is_leftward) {
        <span class="cell" class.here={column == place.column}>
          if line.get(column) is some(c) {
            <Glyph c={c}/>
            <small>"{column + 1}"</small>
          } else if column == line.size {
            <bdi class="shape named ending">"end"</bdi>
            <small>"{column + 1}"</small>
          }
        </span>
      }
    </div>
  </div>
}

view Glyph(c: Char) {
  if c == ' ' {
    <bdi class="shape blank">"␣"</bdi>
  } else if visible.needs_stand_in(c) {
    <bdi class="shape named">{visible.short_name(c).trim_prefix("U+")}</bdi>
  } else {
    <bdi class="shape">
      if characters.is_accent(c) { "◌{c}" } else { "{c}" }
    </bdi>
  }
}
