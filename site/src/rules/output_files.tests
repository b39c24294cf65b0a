import ./classes { id_at, means }

// The third of three tests is showing.
fn opened(file_name: Str, bytes: [u8]) -> Submission {
  submission_from(file_name, bytes, means().tests, id_at(2))
}

expect opened("amal_h.txt", "\u{FEFF}5")
  == Submission { name: "amal h", test_id: id_at(2), output: "\u{FEFF}5" }

expect opened(".out", "") == Submission { name: ".out", test_id: id_at(2), output: "" }

test "a number before the extension picks the test, and isn't part of the name" {
  given = opened("amal_h.{each("2", "02", "٢", "\u{200F}2", " 2")}.txt", "")
  expect given.name == "amal h" and given.test_id == id_at(1)
}

test "any other number is part of the name" {
  name = each("2", "amal 2", "amal.2b", "amal.-2", "a.2.b", "amal.")
  expect opened("{name}.txt", "") == Submission { name, test_id: id_at(2), output: "" }
}

test "a file for a test that doesn't exist is refused" {
  expect opened("Zaid.{each("0", "4", "20", "9".repeat(30))}.txt", "") fails Refusal.no_test
}

fn in_utf16(text: Str) -> List<u8> {
  var bytes: List<u8> = [0xFF, 0xFE]
  for unit in text.to_utf16() { bytes.put_le16(unit) }
  bytes
}

test "a file's length is counted in code points, whatever their size in bytes" {
  set_time_limit(120s)
  part = each("x", "٧", "€", "😀", "\r\n")
  is_utf16 = each(false, true)
  full = part.repeat(if part == "\r\n" { 50_000 } else { 100_000 })
  for output in [full, "{full}\n"] {
    bytes = if is_utf16 { in_utf16(output) } else { output.bytes }
    if output == full {
      expect opened("Zaid.txt", bytes).output == full
    } else {
      expect opened("Zaid.txt", bytes) fails Refusal.too_long
    }
  }
}

test "a long file is too long wherever its reading stopped, but a photo still isn't text" {
  set_time_limit(120s)
  long = "😀".repeat(100_002)
  read = max_bytes + each(1..=4)
  expect opened("loop.txt", long.bytes[..read]) fails Refusal.too_long
  expect opened("loop.txt", in_utf16(long)[..read]) fails Refusal.too_long
  expect opened("photo.jpg", List.filled(read, u8(0xFF))) fails Refusal.not_text
}

expect opened("Zaid.txt", "\u{FEFF}{"x".repeat(100_000)}") fails Refusal.too_long
