import unicode
import ./allowances { Allowance, lenient, strict }
import ./helpers { Piece, Slip, all_texts, attempt_at, inserted, output_of, written_in }

fn passes(expected: Str, actual: Str, allowed: Allowances) -> Bool {
  matches(lines.read(expected, 2), lines.read(actual, 2), allowed)
}

const excusable: List<(Allowance, Text, Text)> = [
  (:spacing, "Total: 5", "  Total:\t5 "),
  (:spacing, "[1, 2] 5 - 3", "[1,2]\u{A0}5-3"),
  (:spacing, "3... 2... 1", "3...2...1"),
  (:blank_lines, "a\n\nb", "\na\nb\n  \n"),
  (:hidden_marks, "hello 12", "\u{FEFF}hel\u{200B}lo \u{200F}1\u{200E}2"),
  (:hidden_marks, "1.239e+9", "1.239\u{200F}e\u{200F}+\u{200F}9"),
  (:hidden_marks, "-0.0 a-0.0", "-\u{200E}0.0 a\u{200E}-0.0"),
  (:digit_forms, "1,250.5% 47", "١٬٢٥٠٫٥٪ ۴۷"),
  (:digit_forms, "٣٫٥ 12", "٣.٥ 1٢"),
  (:letter_case, "Élan Total", "éLAN TOTAL"),
  (:rounding, "3.14 5 10.00", "3.14159 5.0 9.999"),
  (:rounding, "٣٫١٤", "٣٫١٤١٥٩"),
  (:rounding, "٥ ١٠.٠٠", "٥.٠ ٩.٩٩٩"),
  (:rounding, "x = 0.00", "x = -0.001"),
  (:rounding, "Bread x 4....1.40", "Bread x 4....1.4"),
  (:line_order, "a\nb\na", "a\na\nb"),
]

test "each difference is excused by its own allowance, and by none of the others" {
  (allowance, expected, actual) = excusable[each(0..excusable.size)]
  expect passes(expected, actual, Allowances([allowance]))
  expect not passes(expected, actual, lenient.minus(allowance))
}

test "two numbers are each rounded and spaced, whatever but a lone point is between them" {
  for between in all_texts([".", "٫", ",", ":", "-", "/", "x"], 3) {
    if between is "" | "." | "٫" { continue }
    expected = "4.50{between}1.40"
    expect passes(expected, "4.5{between}1.399", Allowances([:rounding]))
    expect passes(expected, "4.50 {between} 1.40", Allowances([:spacing]))
  }
}

test "numbers round alike in any digits just when they do in Western ones" {
  (digits, point) =
    each(("٠١٢٣٤٥٦٧٨٩", '٫'), ("٠١٢٣٤٥٦٧٨٩", '.'), ("۰۱۲۳۴۵۶۷۸۹", '٫'), ("۰۱۲۳۴۵۶۷۸۹", '.'))
  allowed = each(strict, Allowances([:rounding]))
  numbers =
    "0 -0.001 5 5.0 5.004 5.005 5.01 5.5 5.50 9.999 10 10.00 99.995 100 8.1.2027".words().list()
  for expected in numbers {
    for actual in numbers {
      expect passes(written_in(expected, digits, point), written_in(actual, digits, point), allowed)
        == passes(expected, actual, allowed)
    }
  }
}

test "nothing excuses a wrong answer" {
  (expected, actual) = each(
    ("12", "1 2"),
    ("1.5", "1. 5"),
    ("no table", "notable"),
    ("3.14", "3.146"),
    ("5", "-5"),
    ("0,5", "-0,5"),
    ("100", "1"),
    ("7", "007"),
    ("1e9", "1.004e9"),
    ("1e9", "1.004\u{200F}e9"),
    ("1E-9", "1.004E-9"),
    ("élan", "Elan"),
    ("مد", "مَد"),
    ("5 0.0", "5\u{200F}-0.0"),
    ("8.1.2027", "8.1.2028"),
    ("3", "٤"),
    ("a", ""),
  )
  expect not passes(expected, actual, lenient)
}

test "nothing excuses a missing or repeated line" {
  expect not passes("a\nb\na", each("b\na", "b\na\nb", "a\nb\na\na", "a\nb\nA\na "), lenient)
}

test "with no allowances, only the very same lines match" (
  chosen: List<Piece>,
  slips: List<Slip>,
  is_backward: Bool,
) {
  (expected, actual) = (output_of(chosen), attempt_at(chosen, slips, is_backward))
  expect passes(expected, actual, strict) == (expected.lines() == actual.lines())
}

test "no two short lines are read as the same tokens" {
  alphabet = ["", "1", "١", "۱", "0", ".", "٫", "\u{200F}", "\u{200B}", "a", "A"]
  pairs = alphabet.flat_map(first => alphabet.map(second => "{first}{second}"))
  var seen = Map<Gist, Text>()
  for line in pairs.flat_map(first => pairs.map(second => "{first}{second}\n")) {
    expect seen.get_or_insert(gist(lines.read(line, 0)[0].tokens, strict), line) == line
  }
}

test "an allowed hidden mark changes nothing, wherever it's put in a short line" {
  allowed = Allowances([:hidden_marks])
  for line in all_texts(["-", "0.001", "٩", ".", "e", "+", " ", "\u{200B}"], 4) {
    plain = gists(lines.read("{line}\n", 2), allowed)
    for at in 0..=line.char_count() {
      expect gists(lines.read(inserted("{line}\n", at, '\u{200F}'), 2), allowed) == plain
    }
  }
}

// The proofs take on trust which characters are spaces, hidden or alike, so this tries them all.
test "no allowance drops a character that shows, or takes it for another" {
  set_time_limit(120s)
  forms = "٠١٢٣٤٥٦٧٨٩۰۱۲۳۴۵۶۷۸۹٪٫٬".char_list()
  western = "01234567890123456789%.,".char_list()
  for number in 0..=0x10FFFF {
    c = Char.of(u32(number)) else continue
    left = gist(lines.read("{c}", 2)[0].tokens, lenient).map(token => token.core)
    category = unicode.category(c).label
    if unicode.is_default_ignorable(c) or category is "Cc" | "Zs" | "Zl" | "Zp" {
      expect left.is_empty()
    } else if forms.find(c) is some(at) {
      expect left == ["{western[at]}"]
    } else {
      expect left == ["{if category[0] is 'L' | 'M' { unicode.fold_char(c) } else { c }}"]
    }
  }
}
