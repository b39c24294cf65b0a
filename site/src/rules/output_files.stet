// Turns a file of captured output into a student.
import ./exercise { Student }
import ./length { fits, max_characters }

pub type Refusal = not_text | too_long

// No output that fits takes more than four bytes a character, after UTF-16's byte order mark.
pub const max_bytes = 2 + 4 * max_characters

// "amal_haddad.txt" holds the output of "amal haddad". A file needn't be read further than one byte
// past `max_bytes`.
pub fn student_from(file_name: Str, bytes: [u8]) -> Student {
  // So a file that was only partly read never gets in, cut short.
  claim if bytes.size > max_bytes { fails }
  claim if succeeds { result.output(0) is some(output) and fits(output) }

  if bytes.size > max_bytes {
    fail if starts_as_text(bytes) { Refusal.too_long } else { Refusal.not_text }
  }

  output = decode(bytes) else fail Refusal.not_text
  if not fits(output) { fail Refusal.too_long }
  stem = file_name.cut_last('.').0.replace("_", " ")
  Student(if stem.is_blank() { file_name } else { stem.trim() }, output)
}

// This tells a loop's output from a photo. The bytes may end partway through a character.
fn starts_as_text(bytes: [u8]) -> Bool {
  [0, 1, 2, 3].any(spare => decode(bytes[..bytes.size - spare]) is not none)
}

// Windows PowerShell's `>` writes UTF-16. Its byte order mark is the shell's, so it's dropped.
fn decode(bytes: [u8]) -> Text? {
  if bytes is not [0xFF, 0xFE, ..] { return try bytes.utf8() }
  var units = List<u16>()
  for at in 2..bytes.size by 2 { units.push(try bytes.le16(at)) }
  Text.from_utf16(units)
}

expect student_from("amal_h.txt", "\u{FEFF}5") == Student("amal h", "\u{FEFF}5")
expect student_from(".out", "") == Student(".out", "")
expect decode([0xFF, 0xFE, 0x65, 0x06]) == "٥"
expect decode([0xFF, 0xD8, 0xFF]) is none
