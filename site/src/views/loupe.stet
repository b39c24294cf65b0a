// A close-up of a difference, with one numbered cell for each character. The cells are in the order
// that they're read, which the browser isn't left to guess.
import ../direction/bidi { Direction }
import ../direction/cell_order
import ../feedback/feedback { Texts, line_at }
import ../feedback/visible
import ../rules/characters
import ../rules/difference { Difference, Place }

const cells_before = 7
const cell_count = 13

pub view Loupe(found: Difference, texts: Texts) {
  // Both strips have this many cells before the difference, so that it lines up.
  lead = min(max(found.actual.column, found.expected?.column else 0), cells_before)
  direction = direction_of(found, texts)

  <figure class="loupe" class.leftward={direction == :right_to_left}>
    <figcaption>
      <strong>"{feedback.where_is(found.actual).english}: "</strong>
      {feedback.what_is(found, texts).english}
    </figcaption>
    if found.problem is not :missing(_) {
      <Strip
        side="printed"
        label="Printed"
        output={texts.actual}
        place={found.actual}
        lead={lead}
        direction={direction}
      />
    }
    if found.expected is some(due) {
      <Strip
        side="wanted"
        label="Expected"
        output={texts.expected}
        place={due}
        lead={lead}
        direction={direction}
      />
    }
  </figure>
}

// A missing line has no printed one, but only a place in front of some other line.
fn direction_of(found: Difference, texts: Texts) -> Direction {
  wanted = found.expected.map(due => line_at(texts.expected, due)) else []
  printed = if found.problem is :missing(_) { [] } else { line_at(texts.actual, found.actual) }
  cell_order.strip_direction(wanted, printed)
}

view Strip(side: Literal, label: Str, output: Str, place: Place, lead: Int, direction: Direction) {
  line = line_at(output, place)
  columns = List.filled_by(cell_count, offset => place.column - lead + offset)

  <div class="strip {side}" aria-hidden="true">
    <span class="side">{label}<small>" line {place.line + 1}"</small></span>
    <div class="cells" style.--count={cell_count}>
      for column in cell_order.in_order(line, columns, direction) {
        <span class="cell" class.here={column == place.column}>
          if line.get(column) is some(c) {
            <Glyph c={c}/>
            <small>"{column + 1}"</small>
          } else if column == line.size {
            <bdi class="shape named ending">"end"</bdi>
            <small>"{column + 1}"</small>
          }
        </span>
      }
    </div>
  </div>
}

view Glyph(c: Char) {
  if c == ' ' {
    <bdi class="shape blank">"␣"</bdi>
  } else if visible.needs_stand_in(c) {
    <bdi class="shape named">{visible.short_name(c).trim_prefix("U+")}</bdi>
  } else {
    <bdi class="shape">
      if characters.is_accent(c) { "◌{c}" } else { "{c}" }
    </bdi>
  }
}
