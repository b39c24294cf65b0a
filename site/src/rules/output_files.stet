// Turns a file of captured output into a student.
import ./exercise { Student }

// "amal_haddad.txt" holds the output of "amal haddad". Returns none if the file isn't text.
pub fn student_from(file_name: Str, bytes: [u8]) -> Student? {
  stem = file_name.cut_last('.').0.replace("_", " ")
  Student { name: if stem.is_blank() { file_name } else { stem.trim() }, output: try decode(bytes) }
}

// Windows PowerShell's `>` writes UTF-16. Its byte order mark is the shell's, so it's dropped.
fn decode(bytes: [u8]) -> Text? {
  if bytes is not [0xFF, 0xFE, ..] { return try bytes.utf8() }
  var units = List<u16>()
  for at in 2..bytes.size by 2 { units.push(try bytes.le16(at)) }
  Text.from_utf16(units)
}

expect student_from("amal_h.txt", "\u{FEFF}5") == Student { name: "amal h", output: "\u{FEFF}5" }
expect student_from(".out", "") == Student { name: ".out", output: "" }
expect decode([0xFF, 0xFE, 0x65, 0x06]) == "٥"
expect decode([0xFF, 0xD8, 0xFF]) is none
