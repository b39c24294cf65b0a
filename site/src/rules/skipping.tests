import ./helpers { all_texts }

fn left_of(output: Str, listed: [Prompt], expected: Str = "x") -> List<Text> {
  rest = rest_of(output, skips_in(output, usable(listed, expected)), 0)
  rest.lines.map(line => Text.from_chars(line.chars))
}

expect left_of("a: b: a: 1 a: \n a: 2", ["a: ", "b: "]) == ["1 a: ", " a: 2"]
expect left_of("a: \r\n\na: b: \na:  \nb: ", ["a: ", "b: "]) == ["", " "]
expect left_of("a: 5b: 7", ["a: ", "b: "]) == ["5b: 7"]

test "hidden marks don't hide a prompt, and are left to be marked unless they're listed" {
  (bom, rlm) = ("\u{FEFF}", "\u{200F}")
  expect left_of("{bom}a: a{rlm}: 1", ["a: "]) == ["{bom}{rlm}1"]
  expect left_of("{bom}a: \n1\n2\na: {rlm}", ["a: "]) == ["{bom}1", "2{rlm}"]
  expect left_of("{bom}a: \na: ", ["a: "]) == [bom]
  expect left_of("{rlm}a: 1\na: 2", ["{rlm}a: "]) == ["1", "a: 2"]
  expect left_of("{rlm}a: 1", ["a: ", "{rlm}a: "]) == ["1"]
  expect left_of("a: 1", ["a: "], "{rlm}a: 1") == ["a: 1"]
}

test "the longest prompt is taken, even if a shorter one would have let more be skipped" {
  expect left_of("abc", each<List<Prompt>>(["a", "ab", "bc"], ["bc", "ab", "a"])) == ["c"]
}

test "a prompt that starts any expected line isn't used, and the others still are" {
  expect left_of("b: a: 1\na: b: 2", ["a: ", "b: "], "b:\r\na: 0 b: ") == ["a: 1", "a: b: 2"]
}

// A plain model of skipping, which works on whole texts and knows nothing of hidden marks.
fn plainly_left(output: Str, listed: [Prompt], expected: Str) -> List<Text> {
  longest_first = listed
    .filter(prompt => not "\n{expected}".contains("\n{prompt}"))
    .sorted_by(prompt => -prompt.size)
  var left = List<Text>()
  for line in output.lines() {
    var rest: Text = line
    while longest_first.first_where(prompt => rest.starts_with(prompt)) is some(prompt) {
      rest = copy rest[prompt.size..]
    }

    if line.is_empty() or not rest.is_empty() { left.push(rest) }
  }

  left
}

const choices: List<Prompt> = ["a", "a ", "aa", "😀", "a😀", " 😀", "😀 a"]

type Choice = Int where 0 <= it < 7

test "what's left of every short output is what the plain rules leave" (picks: List<Choice>) {
  set_time_limit(120s)
  listed = picks[..min(picks.size, 4)].map(pick => choices[pick])
  expected = each("x", "x\na 😀")
  for output in all_texts(["a", " ", "😀", "\n"], 4) {
    expect left_of(output, listed, expected) == plainly_left(output, listed, expected)
  }
}

test "a place in what's left is counted again in the original's lines and code points" {
  output = "😀: \n😀: 😀: ab\nab\n😀: "
  rest = rest_of(output, skips_in(output, usable(["😀: "], "x")), 0)
  for (line, column, original) in [(0, 1, (1, 7)), (1, 2, (2, 2)), (2, 0, (4, 0))] {
    found = rest.in_original(Difference { problem: :changed, actual: Place { line, column } })
    expect (found.actual.line, found.actual.column) == original
  }

  expect rest.in_original(Difference { problem: :repeated(0), actual: Place { line: 1 } })
    == Difference { problem: :repeated(1), actual: Place { line: 2 } }
}
