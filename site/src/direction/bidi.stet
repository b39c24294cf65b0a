// The order in which a browser or a chat draws a line that mixes directions. This is Unicode's
// bidirectional algorithm (UAX #9), whose rules the comments name. It's only for text whose hidden
// marks have been given stand-ins, so it leaves out the rules for those.
import unicode

pub type Direction = left_to_right | right_to_left

pub fn Direction.opposite(self) -> Direction {
  if self == :left_to_right { :right_to_left } else { :left_to_right }
}

// How deeply a character is set in its line. Each level lies inside the one before it, as a number
// does in an Arabic phrase in an English line.
pub table Level       | depth: Int {
  left_to_right       | 0
  right_to_left       | 1
  inner_left_to_right | 2
}

// Unicode calls these L, R, AL, EN, AN, ES, CS, ET, NSM and ON.
type Class =
  | left
  | right
  | arabic_letter
  | digit
  | arabic_digit
  | sign
  | separator
  | unit
  | accent
  | neutral

// The unicode library has no table of these, so a few rare symbols get their neighbors' class.
fn class_of(c: Char) -> Class {
  match c {
    '0'..='9' | '۰'..='۹' | '²' | '³' | '¹' | '⁰' | '⁴'..='⁹' | '₀'..='₉' | '０'..='９' => :digit
    '\u{660}'..='\u{669}' | '\u{66B}' | '\u{66C}' | '\u{600}'..='\u{605}' | '\u{6DD}' =>
      :arabic_digit
    '+' | '-' | '−' => :sign
    ',' | '.' | '/' | ':' | '\u{60C}' | '\u{2044}' => :separator
    '#' | '%' | '°' | '±' | '‰'..='‴' | '\u{609}' | '\u{60A}' | '\u{66A}' => :unit
    '\u{606}' | '\u{607}' | '\u{60E}' | '\u{60F}' | '\u{6DE}' | '\u{6E9}' | '\u{FD3E}'..='\u{FD4F}'
      | '\u{FDFD}' => :neutral
    _ if unicode.category(c) is :nonspacing_mark | :enclosing_mark => :accent
    '\u{590}'..='\u{5FF}' | '\u{7C0}'..='\u{85F}' | '\u{FB1D}'..='\u{FB4F}'
      | '\u{10800}'..='\u{10FFF}' | '\u{1E800}'..='\u{1EFFF}' => :right
    '\u{600}'..='\u{8FF}' | '\u{FB50}'..='\u{FDFF}' | '\u{FE70}'..='\u{FEFC}' => :arabic_letter
    _ if unicode.is_letter(c) => :left
    else => match unicode.category(c) {
      :currency_symbol => :unit
      :decimal_number | :letter_number | :spacing_mark => :left
      else => :neutral
    }
  }
}

pub fn is_right_to_left(letter: Char) -> Bool { class_of(letter) is :right | :arabic_letter }

fn Class.is_strong(self) -> Bool { self is :left | :right | :arabic_letter }

// Which way a resolved class pulls the neutrals beside it. A number pulls as Arabic does.
fn Class.pull(self) -> Class? {
  match self {
    :left => :left
    :right | :digit | :arabic_digit => :right
    else => none
  }
}

// The positions of a line's characters, as they lie from left to right.
pub fn drawn_order(line: [Char]) -> List<Int> { reorder(levels_of(line)) }

fn levels_of(line: [Char]) -> List<Level> {
  var classes = line.map(class_of)

  // P2: the first letter gives the line its direction.
  base: Class = if (classes.first_where(class => class.is_strong()) else :left) == :left {
    :left
  } else {
    :right
  }

  resolve_numbers(edit classes, base)
  resolve_brackets(edit classes, line, base)
  resolve_neutrals(edit classes, base)

  // I1 and I2.
  classes.map(class => match class {
    :right => Level.right_to_left
    :left if base == :left => Level.left_to_right
    else => Level.inner_left_to_right
  })
}

fn resolve_numbers(edit classes: List<Class>, base: Class) {
  // W1 to W3: an accent is like what it sits on, and any digit after an Arabic letter is Arabic.
  var letter = base
  for at in 0..classes.size {
    if classes[at] == :accent {
      classes[at] = if at == 0 { base } else { classes[at - 1] }
    }

    if classes[at].is_strong() { letter = classes[at] }
    if classes[at] == :digit and letter == :arabic_letter { classes[at] = :arabic_digit }
  }

  // W4: one separator joins two numbers.
  for at in 1..classes.size - 1 {
    if (classes[at - 1], classes[at], classes[at + 1]) is (:digit, :sign | :separator, :digit)
        | (:arabic_digit, :separator, :arabic_digit) {
      classes[at] = classes[at - 1]
    }
  }

  // W5: a unit joins the Western number that it touches.
  for at in 1..classes.size {
    if classes[at] == :unit and classes[at - 1] == :digit { classes[at] = :digit }
  }

  for at in reverse 1..classes.size {
    if classes[at - 1] == :unit and classes[at] == :digit { classes[at - 1] = :digit }
  }

  // W7: a Western number belongs to the Latin word before it.
  letter = base
  for edit class in classes {
    if class == :arabic_letter { class = :right }
    if class.is_strong() { letter = class }
    if class == :digit and letter == :left { class = :left }
  }
}

// N0: a pair of brackets runs as the line does, unless what's in it and before it both run against
// that.
fn resolve_brackets(edit classes: List<Class>, line: [Char], base: Class) {
  for (opening, closing) in bracket_pairs(line) {
    inside = classes[opening + 1..closing].filter_map(class => class.pull())
    if inside.is_empty() { continue }
    before = classes[..opening].filter_map(class => class.pull()).last() else base
    classes[opening] = if inside.has(base) { base } else { before }
    classes[closing] = classes[opening]
  }
}

// BD16.
fn bracket_pairs(line: [Char]) -> List<(Int, Int)> {
  var pairs = List<(Int, Int)>(), unclosed = List<Int>()
  for at, c in line {
    if unicode.category(c) == :open_punctuation {
      unclosed.push(at)
    } else if unclosed.find_last_where(opening => closes(line[opening], c)) is some(depth) {
      pairs.push((unclosed[depth], at))
      unclosed.truncate(depth)
    }
  }

  pairs.sorted()
}

fn closes(opening: Char, c: Char) -> Bool {
  unicode.category(c) == :close_punctuation
    and Int(c) - Int(opening) == if opening is '[' | '{' { 2 } else { 1 }
}

// N1 and N2: anything else runs as both its neighbors do or, if they differ, as the line does.
fn resolve_neutrals(edit classes: List<Class>, base: Class) {
  var before = base, start = 0
  for at in 0..=classes.size {
    after = if at == classes.size { base } else { classes[at].pull() else continue }
    classes[start..at].fill(if before == after { after } else { base })
    (before, start) = (after, at + 1)
  }
}

// L2: the positions of characters at these levels, as they lie from left to right.
pub fn reorder(levels: [Level]) -> List<Int> {
  var order = List.filled_by(levels.size, at => at)
  for level in [Level.inner_left_to_right, Level.right_to_left] {
    var start = 0
    for at in 0..=levels.size {
      if at < levels.size and levels[at].depth >= level.depth { continue }
      order[start..at].reverse()
      start = at + 1
    }
  }

  order
}

fn as_drawn(text: Str) -> Text {
  line = text.char_list()
  Text.from_chars(drawn_order(line).map(at => line[at]))
}

expect as_drawn("") == "" and as_drawn("Sum: (1,250)") == "Sum: (1,250)"
expect as_drawn("من 1,250 JOD") == "JOD 1,250 نم"
expect as_drawn("من 1,[250]") == "]250[,1 نم"
expect as_drawn("a ١ ٢ b") == "a ٢ ١ b"
