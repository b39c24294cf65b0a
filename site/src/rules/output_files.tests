fn in_utf16(text: Str) -> List<u8> {
  var bytes: List<u8> = [0xFF, 0xFE]
  for unit in text.to_utf16() { bytes.put_le16(unit) }
  bytes
}

test "a file's length is counted in code points, whatever their size in bytes" {
  set_time_limit(120s)
  part = each("x", "٧", "€", "😀", "\r\n")
  is_utf16 = each(false, true)
  full = part.repeat(if part == "\r\n" { 50_000 } else { 100_000 })
  for output in [full, "{full}\n"] {
    bytes = if is_utf16 { in_utf16(output) } else { output.bytes }
    if output == full {
      expect student_from("Zaid.txt", bytes).output(0) == full
    } else {
      expect student_from("Zaid.txt", bytes) fails Refusal.too_long
    }
  }
}

test "a long file is too long wherever its reading stopped, but a photo still isn't text" {
  set_time_limit(120s)
  long = "😀".repeat(100_002)
  read = max_bytes + each(1..=4)
  expect student_from("loop.txt", long.bytes[..read]) fails Refusal.too_long
  expect student_from("loop.txt", in_utf16(long)[..read]) fails Refusal.too_long
  expect student_from("photo.jpg", List.filled(read, u8(0xFF))) fails Refusal.not_text
}

expect student_from("Zaid.txt", "\u{FEFF}{"x".repeat(100_000)}") fails Refusal.too_long
