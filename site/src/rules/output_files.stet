// Turns a file of captured output into one student's output for one test.
import ./characters { is_digit, is_hidden, to_western }
import ./exercise { Submission, Test }
import ./length { fits, max_characters }

pub type Refusal = not_text | too_long | no_test

// No output that fits takes more than four bytes a character, after UTF-16's byte order mark.
pub const max_bytes = 2 + 4 * max_characters

// "amal_haddad.2.txt" holds the output of "amal haddad" for test 2, and "amal_haddad.txt" for the
// test that's showing. A file needn't be read further than one byte past `max_bytes`.
pub fn submission_from(file_name: Str, bytes: [u8], tests: [Test], shown_id: Int) -> Submission {
  // So a file that was only partly read never gets in, cut short.
  claim if bytes.size > max_bytes { fails }
  claim if succeeds { fits(result.output) }

  if bytes.size > max_bytes {
    fail if starts_as_text(bytes) { Refusal.too_long } else { Refusal.not_text }
  }

  output = decode(bytes) else fail Refusal.not_text
  if not fits(output) { fail Refusal.too_long }
  (stem, digits) = without_number(file_name.cut_last('.').0)
  test_id = if digits is some(number) {
    id_of(number, tests) else fail Refusal.no_test
  } else {
    shown_id
  }

  name = stem.replace("_", " ")
  Submission { name: if name.is_blank() { file_name } else { name.trim() }, test_id, output }
}

// Splits off a last point and the digits after it, which may be Arabic or have hidden marks.
fn without_number(stem: Str) -> (Text, Text?) {
  (front, some(last)) = stem.cut_last('.') else return (stem, none)
  digits = last.trim().char_list().filter(c => not is_hidden(c))
  if digits.is_empty() or not digits.all(is_digit) { return (stem, none) }
  (front, Text.from_chars(digits.map(to_western)))
}

fn id_of(number: Str, tests: [Test]) -> Int? { tests.get((try number.to_int()) - 1)?.id }

// This tells a loop's output from a photo. The bytes may end partway through a character.
fn starts_as_text(bytes: [u8]) -> Bool {
  [0, 1, 2, 3].any(spare => decode(bytes[..bytes.size - spare]) is not none)
}

// Windows PowerShell's `>` writes UTF-16. Its byte order mark is the shell's, so it's dropped.
fn decode(bytes: [u8]) -> Text? {
  if bytes is not [0xFF, 0xFE, ..] { return try bytes.utf8() }
  var units = List<u16>()
  for at in 2..bytes.size by 2 { units.push(try bytes.le16(at)) }
  Text.from_utf16(units)
}

expect decode([0xFF, 0xFE, 0x65, 0x06]) == "٥"
expect decode([0xFF, 0xD8, 0xFF]) is none
