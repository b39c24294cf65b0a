import ./classes { one_output }
import ./exercise { Exercise }
import ./marking { Mark }
import ./standing { mark_class }

fn marked(expected: Str, output: Text) -> Mark {
  work = Exercise { ..one_output(expected, output), allowed: Allowances([:rounding]) }
  mark_class(work)[0].marks[0]
}

test "one wrong answer among repeated ones is reported once, where it is" {
  only = marked("yes\nno\nyes", "yes\nyes\nyes")
  expect only.first?.actual.line == 1 and only.second() is none
}

test "a mistake is found among lines that are out of order" {
  only = marked("a\nb\nsum 5", "b\nsum 6\na")
  expect only.second()?.actual == difference.Place { line: 1, column: 4 }
}

test "a missing line is reported once, though allowing blank lines would move its place" {
  only = marked("a\nb\nc\n\n", "a\n\n")
  expect only.first?.problem == difference.Problem.missing(false) and only.second() is none
}

test "a right line in the wrong place isn't called the real mistake" {
  only = marked("tea 10\nrice 20", "{each("", " ")}rice 20\ntea 11")
  expect only.second()?.actual == difference.Place { line: 1, column: 5 }
}

test "a count that's off by one is reported once, but a mistake behind a blank line still shows" {
  expect marked("1\n2\n3", "2\n3\n4").second() is none
  expect marked("5", "\n6").second()?.actual == difference.Place { line: 1 }
}
