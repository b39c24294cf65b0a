// A close-up of a difference, with one numbered cell for each character. The cells are in the order
// that they're read, which the browser isn't left to guess.
import ../feedback/feedback { Texts, line_at }
import ../feedback/visible
import ../rules/characters
import ../rules/difference { Difference, Place }

const cells_before = 7
const cell_count = 13

pub view Loupe(found: Difference, texts: Texts) {
  // Both strips have this many cells before the difference, so that it lines up.
  lead = min(max(found.actual.column, found.expected?.column else 0), cells_before)
  is_leftward = runs_leftward(found, texts)

  <figure class="loupe" class.leftward={is_leftward}>
    <figcaption>
      <strong>"{feedback.where_is(found.actual).english}: "</strong>
      {feedback.what_is(found, texts).english}
    </figcaption>
    if found.problem is not :missing(_) {
      <Strip
        side="printed"
        label="Printed"
        output={texts.actual}
        place={found.actual}
        lead={lead}
        is_leftward={is_leftward}
      />
    }
    if found.expected is some(due) {
      <Strip
        side="wanted"
        label="Expected"
        output={texts.expected}
        place={due}
        lead={lead}
        is_leftward={is_leftward}
      />
    }
  </figure>
}

fn runs_leftward(found: Difference, texts: Texts) -> Bool {
  printed = line_at(texts.actual, found.actual)
  if word_at(printed, found.actual.column) is some(letter) and characters.is_arabic(letter) {
    return true
  }

  is_number_in_arabic(printed, found.actual.column)
    or (found.expected is some(due)
      and is_number_in_arabic(line_at(texts.expected, due), due.column))
}

// The nearest letter up to this column, unless a digit is nearer.
fn word_at(line: [Char], column: Int) -> Char? {
  nearest = try line[..min(column + 1, line.size)].last_where(
    c => characters.is_in_word(c) or characters.is_digit(c)
  )
  if characters.is_digit(nearest) { none } else { nearest }
}

// A number, or a sign that opens the line, has no direction of its own, so the words decide.
fn is_number_in_arabic(line: [Char], column: Int) -> Bool {
  first = line.first_where(characters.is_in_word) else return false
  before = line[..column].last_where(characters.is_in_word) else first
  word_at(line, column) is none and (characters.is_arabic(first) or characters.is_arabic(before))
}

expect word_at("مجموع  ١٢".char_list(), 6) == 'ع' and word_at("مجموع  ١٢".char_list(), 7) is none

// The columns of a strip that runs from the right, with each number or Latin word turned round.
fn from_the_right(line: [Char], columns: [Int]) -> List<Int> {
  var ordered = List<Int>(), run_start = 0
  for column in columns {
    if 0 <= column < line.size and reads_rightward(line, column) {
      ordered.insert(run_start, column)
    } else {
      ordered.push(column)
      run_start = ordered.size
    }
  }

  ordered
}

// A number takes in its sign, its separators and any hidden marks inside it.
fn reads_rightward(line: [Char], column: Int) -> Bool {
  before = line[..column].last_where(c => not characters.is_hidden(c)) else ' '
  after = line[column + 1..].first_where(c => not characters.is_hidden(c)) else ' '
  match characters.to_western(line[column]) {
    '-' | '+' => characters.is_digit(after) or characters.is_point(after)
    '.' => characters.is_digit(after)
    ',' | ':' | '/' => characters.is_digit(before) and characters.is_digit(after)
    '%' => characters.is_digit(before)
    c if characters.is_hidden(c) =>
      [before, after].all(side => is_latin_or_digit(side) or characters.is_point(side))
    c => is_latin_or_digit(c)
  }
}

// The scripts that read from the right begin at U+0590.
fn is_latin_or_digit(c: Char) -> Bool {
  characters.is_digit(c) or (c < '\u{590}' and characters.is_in_word(c))
}

view Strip(side: Literal, label: Str, output: Str, place: Place, lead: Int, is_leftward: Bool) {
  line = line_at(output, place)
  columns = List.filled_by(cell_count, offset => place.column - lead + offset)
  ordered = if is_leftward { from_the_right(line, columns) } else { columns }

  <div class="strip {side}" aria-hidden="true">
    <span class="side">{label}<small>" line {place.line + 1}"</small></span>
    <div class="cells" style.--count={cell_count}>
      for column in ordered {
        <span class="cell" class.here={column == place.column}>
          if line.get(column) is some(c) {
            <Glyph c={c}/>
            <small>"{column + 1}"</small>
          } else if column == line.size {
            <bdi class="shape named ending">"end"</bdi>
            <small>"{column + 1}"</small>
          }
        </span>
      }
    </div>
  </div>
}

view Glyph(c: Char) {
  if c == ' ' {
    <bdi class="shape blank">"␣"</bdi>
  } else if visible.needs_stand_in(c) {
    <bdi class="shape named">{visible.short_name(c).trim_prefix("U+")}</bdi>
  } else {
    <bdi class="shape">
      if characters.is_accent(c) { "◌{c}" } else { "{c}" }
    </bdi>
  }
}
