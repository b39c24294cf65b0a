// Which script a character belongs to. The page has four questions to ask about that, and the
// answers differ, as the test below shows.
import unicode
import ../rules/characters { is_digit, is_in_word }
import ./bidi { Direction }

// Does it make its line one with Arabic in it, where a quote brackets a whole number? Arabic digits
// and signs are meant to count, since brackets can scramble a line that has only those. It needs no
// wider net, since a quote's order is checked afterward, whatever its script.
pub fn is_basic_arabic(c: Char) -> Bool { c is '\u{600}'..='\u{6FF}' }

// Does a close-up that starts with this letter run from the right? That's meant for Arabic alone,
// in any of its forms, and so not for Hebrew.
pub fn is_arabic_letter(letter: Char) -> Bool {
  is_basic_arabic(letter) or unicode.script(letter) == :arabic
}

// Which way does this letter's word read? This is meant to agree with a browser, in every script.
pub fn word_direction(letter: Char) -> Direction {
  if bidi.is_right_to_left(letter) { :right_to_left } else { :left_to_right }
}

// Does it read from the left, whatever is round it? This is just a rough line, at the first script
// that reads from the right. So it takes in Greek, Cyrillic and their accents, but not Chinese.
pub fn is_european_or_digit(c: Char) -> Bool { is_digit(c) or (c < '\u{590}' and is_in_word(c)) }

test "each question draws its own line" {
  (letter, is_basic, is_arabic, direction, is_european) = each(
    ('م', true, true, Direction.right_to_left, false),
    ('\u{FEE3}', false, true, Direction.right_to_left, false),
    ('ש', false, false, Direction.right_to_left, false),
    ('中', false, false, Direction.left_to_right, false),
    ('Ж', false, false, Direction.left_to_right, true),
  )
  expect is_basic_arabic(letter) == is_basic and is_arabic_letter(letter) == is_arabic
  expect word_direction(letter) == direction and is_european_or_digit(letter) == is_european
}

expect is_basic_arabic('٧') and is_european_or_digit('٧')
