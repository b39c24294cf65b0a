expect parse("").is_empty()
expect parse("Enter a: \r\n\n \t\u{A0}\u{200F}\n b\n") == ["Enter a: ", " b"]

test "the limits count prompts and code points, and no blank entry" {
  full = "😀".repeat(100)
  twenty = "{full}\n\n{" ".repeat(101)}\n".repeat(20)
  expect parse(twenty).size == 20 and parse(twenty).all(prompt => prompt == full)
  expect parse("{twenty}a") fails Refusal.too_many
  expect parse("{full} ") fails Refusal.too_long
}
