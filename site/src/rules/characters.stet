// What the marking needs to know about a single character.
import unicode

pub fn is_space(c: Char) -> Bool {
  if c < '\u{80}' { c is ' ' | '\t' } else { unicode.category(c) == :space_separator }
}

// A hidden mark leaves no trace on the screen. Direction marks are the usual ones in Arabic text.
pub fn is_hidden(c: Char) -> Bool {
  if c is ' '..='~' | '\t' { return false }
  unicode.is_default_ignorable(c)
    or unicode.category(c) is :control | :line_separator | :paragraph_separator
}

// The index of the next character that isn't hidden, or else of the end.
pub fn next_visible(chars: [Char], from: Int) -> Int {
  from + (chars[from..].find_where(c => not is_hidden(c)) else chars.size - from)
}

// Accents and Arabic vowel signs belong to the word that they sit on.
pub fn is_in_word(c: Char) -> Bool { unicode.is_letter(c) or is_accent(c) }

pub fn is_accent(c: Char) -> Bool { unicode.mark_category(c) is not none and not is_hidden(c) }

// The three ways to write a number: 3.14, ٣٫١٤ and ۳٫۱۴.
pub table Numerals | zero: Char | point: Char {
  western          | '0'        | '.'
  arabic           | '\u{660}'  | '\u{66B}'
  persian          | '\u{6F0}'  | '\u{66B}'
}

pub fn numerals_of(c: Char) -> Numerals? {
  match c {
    '0'..='9' => :western
    '\u{660}'..='\u{669}' => :arabic
    '\u{6F0}'..='\u{6F9}' => :persian
    else => none
  }
}

pub fn is_digit(c: Char) -> Bool { numerals_of(c) is not none }

pub fn is_point(c: Char) -> Bool { to_western(c) == '.' }

// Converts a digit, or the Arabic percent sign, decimal point or thousands separator.
pub fn to_western(c: Char) -> Char {
  if numerals_of(c) is some(numerals) { return Char(u8(Int(c) - Int(numerals.zero)) + '0') }
  match c {
    '\u{66A}' => '%'
    '\u{66B}' => '.'
    '\u{66C}' => ','
    else => c
  }
}

expect Text.from_chars("٠٩۰۹09٪٫٬x".char_list().map(to_western)) == "090909%.,x"
expect " \t\u{A0}\u{202F}".char_list().all(c => is_space(c) and not is_hidden(c))
expect "\u{200F}\u{61C}\u{200B}\u{FEFF}\u{AD}\u{1B}\r".char_list().all(is_hidden)
expect "aÉمَ".char_list().all(is_in_word) and not is_in_word('\u{FE0F}')
