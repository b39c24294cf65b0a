// A token is a word, a number or a single other character. It's taken apart into a core, which
// always has to match, and one detail for each allowance that could excuse it. An allowance then
// only has to blank out its own detail, so no allowance can get in the way of another.
import unicode
import ./characters { is_hidden, is_point, is_space, numerals_of, to_western }
import ./rounding

// `sign_of_zero` is the minus in a number such as -0.001, which goes when the number is rounded.
pub type Kind = word | number | space | hidden | symbol | sign_of_zero

pub data Token {
  kind: Kind,
  core: Text,
  // A word with its capitals as they were printed.
  cased: Text = "",
  // A number before it was rounded, in Western digits.
  unrounded: Text = "",
  // Which forms of digit and separator were used.
  forms: Text = "",
  // The full stop in ٥.٠ is a matter of form, but rounding drops it, so either allowance excuses
  // it.
  has_spare_stop: Bool = false,
  // The hidden marks inside a word or a number, and their positions.
  marks: Text = "",
}

// Whether a token stands for just these characters. The kinds that an allowance can drop hold one
// space, one hidden mark or one minus, and nothing else.
pub spec fn spells(token: Token, chars: [Char]) -> Bool {
  visible = chars.filter(c => not is_hidden(c))
  match token.kind {
    :word => is_text_of(token.cased, visible)
    :number => is_text_of(token.unrounded, visible.map(to_western))
    else => chars is [c]
      and is_text_of(token.forms, [c])
      and is_text_of(token.core, [to_western(c)])
      and if token.kind == :space { is_space(c) }
      and if token.kind == :hidden { is_hidden(c) }
      and if token.kind == :sign_of_zero { c == '-' }
  }
}

pub spec fn is_text_of(text: [u8], chars: [Char]) -> Bool {
  utf8_chars(text) == chars.map(c => Int(u32(c)))
}

pub fn Token.new(kind: Kind, chars: [Char], places: Size) -> Token {
  proved require match kind {
    :word | :number => true
    :space => chars is [c] and is_space(c)
    :hidden => chars is [c] and is_hidden(c)
    :symbol => chars.size == 1
    :sign_of_zero => false
  }

  claim result.kind == kind and spells(result, chars)

  visible = chars.filter(c => not is_hidden(c))
  match kind {
    :word => {
      cased = Text.from_chars(visible)
      Token { kind, core: unicode.fold_simple(cased), cased, marks: marks_in(chars) }
    }
    :number => {
      unrounded = Text.from_chars(visible.map(to_western))
      core = rounding.round(unrounded, places)
      has_spare_stop =
        not core.has('.') and visible.has('.') and numerals_of(visible[0]) != :western
      forms = forms_in(visible, has_spare_stop)
      Token { kind, core, unrounded, forms, has_spare_stop, marks: marks_in(chars) }
    }
    else => Token {
      kind,
      core: Text.from_chars(chars.map(to_western)),
      forms: Text.from_chars(chars),
    }
  }
}

// A number such as 0.0 or 0.001, which has a point and rounds to zero.
pub fn Token.is_decimal_zero(self) -> Bool { @core == "0" and @unrounded.has('.') }

pub fn last_visible(line: [Token]) -> Int? { line.find_last_where(token => token.kind != :hidden) }

fn marks_in(chars: [Char]) -> Text {
  var marks = ""
  for at, c in chars {
    if is_hidden(c) { marks.add("{at}{c}") }
  }

  marks
}

// Names the numerals that a number starts in, each digit that strays from them, and its points if
// any of those does. So two numbers that are written in the same way agree, however many digits
// each one has.
fn forms_in(number: [Char], has_spare_stop: Bool) -> Text {
  usual = numerals_of(number[0]) else panic("a number starts with a digit")
  var forms: Text = usual.name
  for at, c in number {
    if numerals_of(c) is some(numerals) and numerals != usual { forms.add(" {at}{numerals.name}") }
  }

  if not has_spare_stop and number.any(c => is_point(c) and c != usual.point) {
    forms.add(Text.from_chars(number.filter(is_point)))
  }

  forms
}
