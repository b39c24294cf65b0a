import ./allowances { Allowance, strict }
import ./helpers { all_texts, inserted }
import ./matching { gist }

fn line_of(text: Str) -> Line { lines.read("{text}\n", 2)[0] }

// Each line has a ^ in front of the character that should be blamed.
const partings: List<(Text, Text, List<Allowance>)> = [
  ("1.239e^9", "1.239e^", []),
  ("1.239e+^9", "1.239e+^x", []),
  ("1.^5", "1\u{200F}.\u{200F}^x", [:hidden_marks]),
  ("^Ⅻ.", "^ⅻ!", [:letter_case]),
  ("3.14^ m", "3.141^٥ m", [:rounding]),
  ("3^", "3.^٠", [:rounding]),
  ("10.0^0", "9.99^٩", [:rounding]),
  ("3^.00", "2^٫99\u{200B}9", [:rounding]),
  ("3.\u{200B}00^", "3.\u{200B}00^\u{200B}1", [:rounding]),
  ("3.00\u{200B}^", "3.00\u{200B}^1", [:rounding]),
  ("3.0^0", "٢٫٩^\u{200B}٩٩", [:rounding, :digit_forms]),
  ("1٢.50^", "1\u{200B}٢.49^٩", [:rounding, :hidden_marks]),
  ("١٠.^٠٠", "٩.٩^\u{200B}٩٩", [:rounding]),
  ("٥^.٥", "٥^٫٥٠", [:rounding]),
  ("٥^.٠", "٥^٫٠", []),
  ("-0.^5", "-0.^0", [:rounding]),
  ("-\u{200E}0.^5", "-\u{200E}0.^0", [:rounding]),
  ("0.^5", "-0.^0", [:rounding]),
  ("a^ -0.0", "a^-0.0", [:spacing]),
  ("a^  -0.0 x", "a^-0.0 y", [:spacing, :rounding]),
  ("a^ \u{200E}-\u{200E}0.0", "a^-0.0", [:spacing, :hidden_marks]),
  ("a -0.^0", "a-0.^5", [:spacing]),
]

test "the same characters are blamed, whichever line is the expected one" {
  (one, other, allowed) = partings[each(0..partings.size)]
  (wanted, printed) = each((one, other), (other, one))
  (expected, actual) = (wanted.replace("^", ""), printed.replace("^", ""))
  (i, j) = parting(line_of(expected), line_of(actual), Allowances(allowed))
  expect (inserted(expected, i, '^'), inserted(actual, j, '^')) == (wanted, printed)
}

const parts: List<Text> = ["-", "0.001", "5", "٥", ".", "e", "E", " ", "\u{200F}"]

test "with no allowances, any two short lines part where their raw texts do" {
  texts = all_texts(["-", "0.001", "5", ".", "e"], 4)
  all = texts.map(text => line_of(text))
  for a, expected in all {
    for b, actual in all {
      shared = texts[a].common_prefix(texts[b]).size
      expect parting(expected, actual, strict) == (shared, shared)
    }
  }
}

// What the mentor was promised about these few characters, apart from how the program sees them.
fn as_allowed(c: Char?, allowed: Allowances) -> Char? {
  match c {
    some('E') if allowed.has(:letter_case) => 'e'
    some('٥') if allowed.has(:digit_forms) => '5'
    else => c
  }
}

test "feedback never asks for the character that's already there, or blames an allowed one" {
  set_time_limit(120s)
  allowed = Allowances(
    each([], [Allowance.spacing])
      + each([], [Allowance.rounding])
      + each([], [Allowance.hidden_marks])
      + each([], [Allowance.digit_forms, :letter_case])
  )
  all = all_texts(parts, 3).map(text => line_of(text))
  gists = all.map(line => gist(line.tokens, allowed))
  for a, expected in all {
    for b, actual in all[..a] {
      if gists[a] == gists[b] { continue }
      (i, j) = parting(expected, actual, allowed)
      (wanted, printed) = (expected.chars.get(i), actual.chars.get(j))
      expect as_allowed(wanted, allowed) != as_allowed(printed, allowed)
      if allowed.has(:hidden_marks) { expect wanted != '\u{200F}' and printed != '\u{200F}' }
    }
  }
}
