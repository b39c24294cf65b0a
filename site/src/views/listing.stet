// A whole output with its lines numbered and its invisible characters shown.
import ../feedback/visible
import ../rules/difference { Place }
import ../rules/lines

// Until the mentor asks for all of them, only this many lines show on each side of the difference.
const reach = 12

pub view Listing(side: Literal, title: Str, output: Str, place: Place?) {
  var shows_all = false

  all = lines.split(output)
  center = place?.line else 0
  from = if @shows_all { 0 } else { max(center - reach, 0) }
  to = if @shows_all { all.size } else { min(center + reach + 1, all.size) }

  <section class="listing {side}">
    <h3>{title}<small class="muted">" {all.size.with_noun("line", "lines")}"</small></h3>
    for index in from..to {
      column = if place is some(spot) and spot.line == index { some(spot.column) } else { none }
      <ListedLine number={index + 1} line={all[index]} column={column}/>
    }
    if to - from < all.size {
      <button class="link" on.click={@shows_all = true}>"Show all {all.size} lines"</button>
    }
  </section>
}

view ListedLine(number: Int, line: Str, column: Int?) {
  chars = line.char_list()

  <div class="listed" class.here={column is not none}>
    <span class="line-number">"{number}"</span>
    <samp>
      if column is some(at) {
        after = min(at + 1, chars.size)
        {visible.show(chars[..at])}
        <mark>
          if at == after { "↵" } else { {visible.show(chars[at..after])} }
        </mark>
        {visible.show(chars[after..])}
      } else {
        {visible.show(chars)}
      }
    </samp>
  </div>
}
