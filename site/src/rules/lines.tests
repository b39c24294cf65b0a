fn cores(line: Str) -> List<Text> { read(line, 2)[0].tokens.map(token => token.core) }

expect split("").is_empty()
expect split("a\r\nb\n\n") == ["a", "b", ""]
expect split("\u{FEFF}a\rb") == ["\u{FEFF}a\rb"]
expect split("a\r\r\nb\r") == ["a\r", "b\r"]

expect cores("Total: ٣٫١٤١.") == ["total", ":", " ", "3.14", "."]
expect cores("he\u{200B}llo\u{200F}") == ["hello", "\u{200F}"]
expect cores("1.239e9 1.239em") == ["1.239", "e", "9", " ", "1.24", "em"]
expect cores("v1.2.345") == ["v", "1.2.345"]

expect read("مجموع  12.5!", 2)[0].starts == [0, 5, 6, 7, 11]

expect most_places("0.5 and ٣٫١٤\n8.1.2027") == 2
expect most_places("42.") == 0
