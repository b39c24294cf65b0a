// Outputs for generated tests. They're built from a few pieces that resemble each other, since two
// random texts would never come close to matching.
const pieces: List<Text> = [
  "\n",
  " ",
  "a",
  "A",
  "1",
  "١",
  ".",
  "٫",
  "0",
  "1.004",
  "-",
  "\t",
  "\u{200F}",
  "b",
  "\n",
  "😀",
  "e",
  "-0.001",
  "9.999",
]

pub type Piece = Int where 0 <= it < 19

// Inserts a piece, or puts it in place of the one that's there.
pub data Slip { at: u8, piece: Piece, replaces: Bool }

pub fn output_of(chosen: [Piece]) -> Text { chosen.map(piece => pieces[piece]).join("") }

// The same output after a few slips, and perhaps with its lines backward.
pub fn attempt_at(chosen: [Piece], slips: [Slip], is_backward: Bool) -> Text {
  var changed: List<Piece> = copy chosen
  for slip in slips[..min(slips.size, 3)] {
    at = Int(slip.at) % (changed.size + 1)
    if slip.replaces and at < changed.size {
      changed[at] = slip.piece
    } else {
      changed.insert(at, slip.piece)
    }
  }

  output = output_of(changed)
  if is_backward { output.lines().reversed().join("\n") } else { output }
}

// Every text that's made of up to `most` of these parts.
pub fn all_texts(parts: [Text], most: Int) -> List<Text> {
  var texts: List<Text> = [""]
  for _ in 0..most {
    texts = [""] + texts.flat_map(text => parts.map(part => "{text}{part}"))
  }

  texts
}

pub fn inserted(text: Str, at: Int, added: Char) -> Text {
  var chars = text.char_list()
  chars.insert(at, added)
  Text.from_chars(chars)
}

pub fn written_in(number: Str, digits: Str, point: Char) -> Text {
  var written = number.replace(".", "{point}")
  for value, digit in digits.char_list() { written = written.replace("{value}", "{digit}") }
  written
}
