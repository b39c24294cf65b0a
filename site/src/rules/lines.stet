// Reads printed output into lines of tokens, each of which remembers where it came from.
import ./characters { is_digit, is_hidden, is_in_word, is_point, is_space, next_visible }
import ./tokens { Kind, Token, is_text_of, last_visible, spells }

// `starts` has the index in `chars` of each token's first character.
pub type Line {
  pub readonly chars: List<Char>,
  pub readonly tokens: List<Token>,
  starts: List<Int>,
}
  // The tokens divide up the whole line, in order, and none of them is empty.
  claim @starts.size == @tokens.size and divides(@starts, @chars.size)

spec fn divides(starts: [Int], size: Int) -> Bool {
  (starts.first() else size) == 0
    and every start in starts { 0 <= start < size }
    and every later in 0..starts.size {
      every earlier in 0..later { starts[earlier] < starts[later] }
    }
}

// Past the last token, this is the end of the line.
pub fn Line.start_of(self, token: Int) -> Int { @starts.get(token) else @chars.size }

pub fn Line.chars_of(self, token: Int) -> [Char] { @chars[@start_of(token)..@start_of(token + 1)] }

// Joining the characters of a line's first few tokens gives all that comes before the next one.
pub proof fn tokens_cover(line: Line, count: Size) {
  require count <= line.tokens.size

  spec joined = range_list(0, count).flat_map(token => line.chars_of(token))
  claim joined == line.chars[..line.start_of(count)]
  claim if count == line.tokens.size { joined == line.chars }

  if count > 0 { tokens_cover(line, count - 1) }
}

// `places` is how many decimal places a number keeps when rounding is allowed.
pub fn read(output: Str, places: Size) -> List<Line> {
  // Each line of the output is there in its turn, with all of its characters.
  claim result.size == output.line_list().size
  claim every at, line in result { is_text_of(output.line_list()[at], line.chars) }

  claim every line in result { is_faithful(line) }

  split(output).map(line => read_line(line.char_list(), places))
}

// Each token says just what was printed at the place that's recorded for it.
pub spec fn is_faithful(line: Line) -> Bool {
  every at, token in line.tokens { spells(token, line.chars_of(at)) }
}

// LF and CR LF both end a line, and the last line needs neither, since pasting doesn't preserve
// those. Unlike `Str.lines`, this keeps a byte order mark, which would fail an automatic check.
pub fn split(output: Str) -> List<Str> {
  claim result == output.line_list()

  var found = List<Str>(), rest = output
  while not rest.is_empty() {
    invariant found + rest.line_list() == output.line_list()

    (line, after) = rest.cut('\n')
    found.push(if after is none { line } else { line.trim_suffix("\r") })
    rest = after else ""
  }

  found
}

// The decimal places of the most precise number in the output.
pub fn most_places(output: Str) -> Size {
  var most: Size = 0
  for line in read(output, 0) {
    for token in line.tokens {
      if token.unrounded.split('.').list() is [_, fraction] { most = max(most, fraction.size) }
    }
  }

  most
}

pub fn read_line(take chars: List<Char>, places: Size) -> Line {
  claim result.chars == old chars and is_faithful(result)

  var found = List<Token>(), starts = List<Int>(), start = 0
  while start < chars.size {
    invariant 0 <= start <= chars.size and starts.size == found.size and divides(starts, start)
    invariant every at, token in found {
      spells(token, chars[starts[at]..starts.get(at + 1) else start])
    }

    kind = kind_of(chars[start])
    end = if kind is :word | :number { end_of(kind, chars, start) } else { start + 1 }

    // Rounding the 1.4 of 1.4e9 would hide a difference of millions, so it keeps every digit.
    kept_places = if kind == :number and is_exponent(chars[end..]) { chars.size } else { places }
    found.push(Token(kind, chars[start..end], kept_places))
    starts.push(start)
    if sign_of_last_zero(found) is some(sign) { found[sign].kind = :sign_of_zero }
    start = end
  }

  Line { chars, tokens: found, starts }
}

fn kind_of(first: Char) -> Kind {
  if is_space(first) { return :space }
  if is_hidden(first) { return :hidden }
  if is_digit(first) { return :number }
  if is_in_word(first) { :word } else { :symbol }
}

// A word or a number runs on across hidden marks, and a number across one point at a time, but
// neither ends with one.
fn end_of(kind: Kind, chars: [Char], start: Int) -> Int {
  claim if start < chars.size { start < result <= chars.size }

  var end = start + 1, is_after_point = false
  for at in start + 1..chars.size {
    if kind_of(chars[at]) == kind {
      end = at + 1
      is_after_point = false
    } else if kind == :number and is_point(chars[at]) and not is_after_point {
      is_after_point = true
    } else if not is_hidden(chars[at]) {
      break
    }
  }

  end
}

// This and `sign_of_last_zero` look past hidden marks, which mustn't change how the rest is read.
fn is_exponent(rest: [Char]) -> Bool {
  var at = next_visible(rest, 0)
  if rest.get(at) is not some('e' | 'E') { return false }
  at = next_visible(rest, at + 1)
  if rest.get(at) is some('+' | '-') { at = next_visible(rest, at + 1) }
  rest.get(at) is some(next) and is_digit(next)
}

// If the tokens end in a negative zero, this is the index of its minus. One straight after a word
// or a number is a hyphen or a subtraction, and not a sign.
fn sign_of_last_zero(found: [Token]) -> Int? {
  claim if result is some(at) {
    0 <= at < found.size and found[at].kind == :symbol and found[at].core == "-"
  }

  number = try found.last()
  if not number.is_decimal_zero() { return none }
  sign = try last_visible(found[..found.size - 1])
  if last_visible(found[..sign]) is some(before) and found[before].kind is :word | :number {
    return none
  }

  if found[sign].kind == :symbol and found[sign].core == "-" { sign } else { none }
}
