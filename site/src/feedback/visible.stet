// Gives invisible characters a shape and a name.
import unicode
import ../rules/characters { is_hidden, is_space }

pub table Invisible | char: Char | english: Str                  | arabic: Str {
  sp                | ' '        | "a space"                     | "مسافة"
  tab               | '\t'       | "a tab"                       | "علامة جدولة"
  cr                | '\r'       | "a carriage return"           | "رمز الرجوع إلى أول السطر"
  esc               | '\u{1B}'   | "a terminal escape code"      | "رمز تحكم بالطرفية"
  nbsp              | '\u{A0}'   | "a no-break space"            | "مسافة غير فاصلة"
  alm               | '\u{61C}'  | "a hidden Arabic letter mark" | "علامة حرف عربي مخفية"
  zwsp              | '\u{200B}' | "a zero-width space"          | "مسافة عديمة العرض"
  zwnj              | '\u{200C}' | "a zero-width non-joiner"     | "فاصل حروف مخفي"
  zwj               | '\u{200D}' | "a zero-width joiner"         | "واصل حروف مخفي"
  lrm               | '\u{200E}' | "a hidden left-to-right mark" | "علامة اتجاه مخفية من اليسار إلى اليمين"
  rlm               | '\u{200F}' | "a hidden right-to-left mark" | "علامة اتجاه مخفية من اليمين إلى اليسار"
  bom               | '\u{FEFF}' | "a hidden byte order mark"    | "علامة ترتيب بايتات مخفية"
}

pub fn known(c: Char) -> Invisible? { Invisible.all.first_where(one => one.char == c) }

// The characters that feedback itself uses are spelled out too, so that a printed ␣ can't be
// taken for a space.
pub fn needs_stand_in(c: Char) -> Bool {
  is_space(c) or is_hidden(c) or may_be_blank(c) or c is '␣' | '‹' | '⟦' | '⟧'
}

// No allowance excuses these, but fonts draw nothing for them, or needn't. The first is the empty
// Braille cell.
pub fn may_be_blank(c: Char) -> Bool {
  c is '\u{2800}' | '\u{FFF9}'..='\u{FFFC}' | '\u{13430}'..='\u{13442}' | '\u{16FE4}' | '\u{1D159}'
    or unicode.category(c) is :private_use | :unassigned
}

pub fn code(c: Char) -> Text { "U+{Int(c).hex(4).upper_ascii()}" }

pub fn short_name(c: Char) -> Text { known(c).map(one => one.name.upper_ascii()) else code(c) }

pub fn show(chars: [Char]) -> Text { chars.map(show_char).join("") }

// The usual dot for a space won't do here, since it looks just like the Arabic zero.
fn show_char(c: Char) -> Text {
  if c == ' ' { "␣" } else if needs_stand_in(c) { "‹{short_name(c)}›" } else { "{c}" }
}

// A line break gets a sign too, or an empty line would look like the end of the text.
pub fn show_lines(text: Str) -> Text {
  text.split('\n').list().map(line => show(line.char_list())).join("↵\n").trim_suffix("\n")
}

expect show("a b\t␣\u{200F}\u{2066}م".char_list()) == "a␣b‹TAB›‹U+2423›‹RLM›‹U+2066›م"
expect show_lines("2 3\n\n\t4\n") == "2␣3↵\n↵\n‹TAB›4↵"
