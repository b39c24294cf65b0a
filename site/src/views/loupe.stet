// A close-up of a difference, with one numbered cell for each character. The cells are in the order
// that they were printed, so Arabic text can't shuffle them.
import ../feedback/feedback { Texts, line_at }
import ../feedback/visible
import ../rules/characters
import ../rules/difference { Difference, Place }

const cells_before = 7
const cell_count = 13

pub view Loupe(found: Difference, texts: Texts) {
  // Both strips have this many cells before the difference, so that it lines up.
  lead = min(max(found.actual.column, found.expected?.column else 0), cells_before)

  <figure
    class="loupe"
    class.leftward={is_amid_arabic(line_at(texts.actual, found.actual), found.actual.column)}
  >
    <figcaption>
      <strong>"{feedback.where_is(found.actual).english}: "</strong>
      {feedback.what_is(found, texts).english}
    </figcaption>
    if found.problem is not :missing(_) {
      <Strip side="printed" label="Printed" output={texts.actual} place={found.actual} lead={lead}/>
    }
    if found.expected is some(due) {
      <Strip side="wanted" label="Expected" output={texts.expected} place={due} lead={lead}/>
    }
  </figure>
}

// Arabic words read from the right, but numbers from the left, so the nearest of those decides.
fn is_amid_arabic(line: [Char], column: Int) -> Bool {
  nearest = line[..min(column + 1, line.size)].last_where(
    c => characters.is_in_word(c) or characters.is_digit(c)
  )
  nearest is some(c) and characters.is_in_word(c) and characters.is_arabic(c)
}

expect is_amid_arabic("مجموع  ١٢".char_list(), 6) and not is_amid_arabic("مجموع  ١٢".char_list(), 7)

view Strip(side: Literal, label: Str, output: Str, place: Place, lead: Int) {
  line = line_at(output, place)

  <div class="strip {side}" aria-hidden="true">
    <span class="side">{label}<small>" line {place.line + 1}"</small></span>
    <div class="cells" style.--count={cell_count}>
      for offset in 0..cell_count {
        column = place.column - lead + offset
        <span class="cell" class.here={offset == lead}>
          if line.get(column) is some(c) {
            <Glyph c={c}/>
            <small>"{column + 1}"</small>
          } else if column == line.size {
            <bdi class="shape named ending">"end"</bdi>
            <small>"{column + 1}"</small>
          }
        </span>
      }
    </div>
  </div>
}

view Glyph(c: Char) {
  if c == ' ' {
    <bdi class="shape blank">"␣"</bdi>
  } else if visible.needs_stand_in(c) {
    <bdi class="shape named">{visible.short_name(c).trim_prefix("U+")}</bdi>
  } else {
    <bdi class="shape">
      if characters.is_accent(c) { "◌{c}" } else { "{c}" }
    </bdi>
  }
}
