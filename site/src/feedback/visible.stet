// Gives invisible characters a shape and a name.
import unicode
import ../rules/characters { is_digit, is_hidden, is_point, is_space }
import ../direction/bidi
import ../direction/scripts { is_basic_arabic }

pub table Invisible | char: Char | english: Str                  | arabic: Str {
  sp                | ' '        | "a space"                     | "مسافة"
  tab               | '\t'       | "a tab"                       | "علامة جدولة"
  cr                | '\r'       | "a carriage return"           | "رمز الرجوع إلى أول السطر"
  esc               | '\u{1B}'   | "a terminal escape code"      | "رمز تحكم بالطرفية"
  nbsp              | '\u{A0}'   | "a no-break space"            | "مسافة غير فاصلة"
  alm               | '\u{61C}'  | "a hidden Arabic letter mark" | "علامة حرف عربي مخفية"
  zwsp              | '\u{200B}' | "a zero-width space"          | "مسافة عديمة العرض"
  zwnj              | '\u{200C}' | "a zero-width non-joiner"     | "فاصل حروف مخفي"
  zwj               | '\u{200D}' | "a zero-width joiner"         | "واصل حروف مخفي"
  lrm               | '\u{200E}' | "a hidden left-to-right mark" | "علامة اتجاه مخفية من اليسار إلى اليمين"
  rlm               | '\u{200F}' | "a hidden right-to-left mark" | "علامة اتجاه مخفية من اليمين إلى اليسار"
  bom               | '\u{FEFF}' | "a hidden byte order mark"    | "علامة ترتيب بايتات مخفية"
}

pub fn known(c: Char) -> Invisible? { Invisible.all.first_where(one => one.char == c) }

// The characters that feedback itself uses are spelled out too, so that a printed ␣ can't be
// taken for a space.
pub fn needs_stand_in(c: Char) -> Bool {
  is_space(c) or is_hidden(c) or may_be_blank(c) or c is '␣' | '‹' | '⟦' | '⟧'
}

// No allowance excuses these, but fonts draw nothing for them, or needn't. The first is the empty
// Braille cell.
pub fn may_be_blank(c: Char) -> Bool {
  c is '\u{2800}' | '\u{FFF9}'..='\u{FFFC}' | '\u{13430}'..='\u{13442}' | '\u{16FE4}' | '\u{1D159}'
    or unicode.category(c) is :private_use | :unassigned
}

pub fn code(c: Char) -> Text { "U+{Int(c).hex(4).upper_ascii()}" }

pub fn short_name(c: Char) -> Text { known(c).map(one => one.name.upper_ascii()) else code(c) }

pub fn show(chars: [Char]) -> Text { chars.map(show_char).join("") }

// The usual dot for a space won't do here, since it looks just like the Arabic zero.
fn show_char(c: Char) -> Text {
  if c == ' ' { "␣" } else if needs_stand_in(c) { "‹{short_name(c)}›" } else { "{c}" }
}

// A line break gets a sign too, or an empty line would look like the end of the text.
pub fn show_lines(text: Str) -> Text {
  text.split('\n').list().map(line => show(line.char_list())).join("↵\n").trim_suffix("\n")
}

const quoted_reach = 40

// The part of a line around one character, which is put in brackets. At the end of the line, the
// brackets are empty.
pub fn quote(line: [Char], column: Int) -> Text {
  (first, after) = spot(line, column)
  (from, to) = (max(first - quoted_reach, 0), min(after + quoted_reach, line.size))
  opening = if from > 0 { "…" } else { "" }
  closing = if to < line.size { "…" } else { "" }
  part = line[from..to]
  (start, end) = widened(part, first - from, after - from)
  "{opening}{with_brackets(part, start, end)}{closing}"
}

fn with_brackets(line: [Char], start: Int, end: Int) -> Text {
  "{show(line[..start])}⟦{show(line[start..end])}⟧{show(line[end..])}"
}

const longest_number = 2 * quoted_reach + 1

// The character or, on a line with Arabic in it, its whole number, unless that's too long to quote.
fn spot(line: [Char], column: Int) -> (Int, Int) {
  require 0 <= column <= line.size
  claim 0 <= result.0 <= column and min(column + 1, line.size) <= result.1 <= line.size
  claim result.1 - result.0 <= longest_number
  claim result == (column, min(column + 1, line.size))
    or (line.any(is_basic_arabic) and every at in result.0..result.1 { is_in_number(line[at]) })

  var start = column, end = min(column + 1, line.size)
  if line[start..end].any(is_in_number) and line.any(is_basic_arabic) {
    while start > 0 and is_in_number(line[start - 1]) { start -= 1 }
    while end < line.size and is_in_number(line[end]) { end += 1 }
  }

  if end - start > longest_number { (column, column + 1) } else { (start, end) }
}

// Brackets can change the order in which mixed text is drawn. If they would here, they take in as
// few whole words as will stop that. Round the whole line, they never do.
fn widened(line: [Char], start: Int, end: Int) -> (Int, Int) {
  require 0 <= start <= end <= line.size
  claim 0 <= result.0 <= start and end <= result.1 <= line.size
  claim result == (0, line.size) or keeps_order(line, result.0, result.1)
  claim if keeps_order(line, start, end) { result == (start, end) }

  if keeps_order(line, start, end) { return (start, end) }
  for width in end - start..line.size {
    for from in max(end - width, 0)..=min(start, line.size - width) {
      to = from + width
      is_whole_words = (from == 0 or line[from - 1] == ' ') and (to == line.size or line[to] == ' ')
      if is_whole_words and keeps_order(line, from, to) { return (from, to) }
    }
  }

  (0, line.size)
}

// A printed bracket has a stand-in, so any that's left is one of ours.
fn keeps_order(line: [Char], start: Int, end: Int) -> Bool {
  marked = with_brackets(line, start, end).char_list()
  kept = List.filled_by(marked.size, at => at).filter(at => marked[at] is not '⟦' | '⟧')
  bidi.drawn_order(marked).filter(at => marked[at] is not '⟦' | '⟧')
    == bidi.drawn_order(show(line).char_list()).map(at => kept[at])
}

fn is_in_number(c: Char) -> Bool { is_digit(c) or is_point(c) }

expect show("a b\t␣\u{200F}\u{2066}م".char_list()) == "a␣b‹TAB›‹U+2423›‹RLM›‹U+2066›م"
expect quote("a b".char_list(), 1) == "a⟦␣⟧b"
expect quote("ab".char_list(), 2) == "ab⟦⟧"
expect quote("x".repeat(100).char_list(), 50) == "…{"x".repeat(40)}⟦x⟧{"x".repeat(40)}…"
expect quote("sum 12.5".char_list(), 5) == "sum␣1⟦2⟧.5"
expect quote("sum ١٢٫٥".char_list(), 5) == "sum␣⟦١٢٫٥⟧"
expect show_lines("2 3\n\n\t4\n") == "2␣3↵\n↵\n‹TAB›4↵"
