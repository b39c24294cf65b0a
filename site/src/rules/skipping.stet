// Skips the prompts in a student's output, and finds a place in what's left in the original again.
import ./difference { Difference, Place }
import ./lines { Line, is_faithful }
import ./prompts { Prompt }
import ./tokens { is_text_of }

// A test doesn't use a prompt that starts a line of its own expected output.
pub fn usable(listed: [Prompt], expected: Str) -> List<List<Char>> {
  claim every chars in result {
    any prompt in listed { chars == prompt.char_list() }
      and every line in chars_by_line(expected) { not line.starts_with(chars) }
  }

  claim every prompt in listed {
    result.has(prompt.char_list())
      or any line in chars_by_line(expected) { line.starts_with(prompt.char_list()) }
  }

  wanted = chars_by_line(expected)
  listed
    .map(prompt => prompt.char_list())
    .filter(prompt => not wanted.any(line => line.starts_with(prompt)))
}

pub fn chars_by_line(output: Str) -> List<List<Char>> {
  claim result.size == output.line_list().size
  claim every at, line in result { is_text_of(output.line_list()[at], line) }

  lines.split(output).map(line => line.char_list())
}

// How many characters at the start of each line are prompts.
pub fn skips_in(output: Str, used: [List<Char>]) -> List<Int> {
  claim result.size == chars_by_line(output).size
  claim every at, line in chars_by_line(output) {
    0 <= result[at] <= line.size
      and result[at] == due_skip(line, 0, used)
      and are_prompts(line, result[at], used)
  }

  chars_by_line(output).map(line => skip_in(line, used))
}

fn skip_in(line: [Char], used: [List<Char>]) -> Int {
  claim 0 <= result <= line.size and result == due_skip(line, 0, used)

  // Nothing is skipped but prompts, back to back from the start of the line.
  claim are_prompts(line, result, used)

  var end = 0
  loop {
    size = longest_fit(line[end..], used)
    if size == 0 { return end }
    end += size
  }
}

// Where skipping stops, if it goes on from here with the longest prompt that fits.
spec fn due_skip(line: [Char], from: Int, used: [List<Char>]) -> Int {
  if not 0 <= from <= line.size { return from }
  size = longest_fit(line[from..], used)
  if size == 0 { from } else { due_skip(line, from + size, used) }
}

spec fn are_prompts(line: [Char], end: Int, used: [List<Char>]) -> Bool {
  end == 0 or any prompt in used {
    0 < prompt.size <= end <= line.size
      and line[end - prompt.size..end] == prompt
      and are_prompts(line, end - prompt.size, used)
  }
}

// This is 0 if no prompt starts the text.
fn longest_fit(text: [Char], used: [List<Char>]) -> Int {
  claim 0 <= result <= text.size
  claim result == 0 or any prompt in used { prompt == text[..result] }
  claim every prompt in used { prompt.size <= result or not text.starts_with(prompt) }

  var longest = 0
  for prompt in used {
    if prompt.size > longest and text.starts_with(prompt) { longest = prompt.size }
  }

  longest
}

// What's left of an output. `starts` says where each of its lines begins in the original, and `end`
// is just past the original's last line.
pub data Rest { lines: List<Line>, starts: List<Place>, end: Place, has_skipped: Bool }

// A line is read only after its prompts are gone, since one may end in the middle of a word.
pub fn rest_of(output: Str, skips: [Int], places: Size) -> Rest {
  spec whole = chars_by_line(output)
  claim result.has_skipped == any skip in skips { skip > 0 }
  claim result.end == Place { line: skips.size }
  claim result.starts == due_starts(whole, skips, whole.size)
  claim are_ends_of(result.lines, result.starts, whole, skips)
  claim if not result.has_skipped and lines.read(output, places) returns all { result.lines == all }

  var kept = List<Line>(), starts = List<Place>()
  for at, line in chars_by_line(output) {
    invariant starts == due_starts(whole, skips, at) and are_ends_of(kept, starts, whole, skips)
    invariant if every skip in skips { skip <= 0 } {
      kept.size == at and every done in 0..at { kept[done] == lines.read_line(whole[done], places) }
    }

    if skips[at] > 0 and skips[at] == line.size { continue }
    kept.push(lines.read_line(line[skips[at]..], places))
    starts.push(Place { line: at, column: skips[at] })
  }

  Rest { lines: kept, starts, end: Place { line: skips.size }, has_skipped: skips.any(n => n > 0) }
}

// Each of the first `count` lines is kept, in order, unless it has prompts and nothing else.
spec fn due_starts(whole: [List<Char>], skips: [Int], count: Int) -> [Place] {
  range_list(0, count)
    .filter(at => skips[at] <= 0 or skips[at] != whole[at].size)
    .map(at => Place { line: at, column: skips[at] })
}

// Each kept line is all that follows the prompts on its line of the original.
spec fn are_ends_of(kept: [Line], starts: [Place], whole: [List<Char>], skips: [Int]) -> Bool {
  kept.size == starts.size and every at, start in starts {
    0 <= start.line < min(whole.size, skips.size)
      and 0 <= start.column <= whole[start.line].size
      and start.column == skips[start.line]
      and kept[at].chars == whole[start.line][start.column..]
      and is_faithful(kept[at])
  }
}

// What's left of an output for a test that expects this.
pub spec fn left_for(expected: Str, listed: [Prompt], output: Str, places: Size) -> Rest {
  rest_of(output, skips_in(output, usable(listed, expected)), places)
}

pub fn Rest.in_original(self, found: Difference) -> Difference {
  claim result.expected == found.expected and result.cause == found.cause

  start = @start_of(found.actual.line)
  Difference {
    ..found,
    actual: Place { line: start.line, column: start.column + found.actual.column },
    problem: match found.problem {
      :repeated(first) => :repeated(@start_of(first).line)
      :misplaced(due) => :misplaced(@start_of(due).line)
      :changed | :extra | :missing(_) => found.problem
    },
  }
}

fn Rest.start_of(self, line: Int) -> Place {
  if line == @starts.size { @end } else { @starts[line] }
}

// A place in what's left is the same character of the original, and is never inside a prompt.
pub proof fn keeps_the_place(output: Str, skips: [Int], places: Size, found: Difference) {
  claim if rest_of(output, skips, places) returns rest and rest.in_original(found) returns moved {
    (from, to) = (found.actual, moved.actual)
    if rest.lines.get(from.line) is some(kept) {
      from.column < 0
        or (to.column >= skips[to.line]
          and chars_by_line(output)[to.line].get(to.column) == kept.chars.get(from.column))
    } else {
      to == Place { line: skips.size, column: from.column }
    }
  }
}

// No list of prompts can fail an output that has just the expected lines, in whatever order.
pub proof fn spares_expected_lines(expected: Str, listed: [Prompt], output: Str) {
  require every line in chars_by_line(output) { chars_by_line(expected).has(line) }
  claim every skip in skips_in(output, usable(listed, expected)) { skip == 0 }
}

pub proof fn skips_nothing_unlisted(expected: Str, listed: [Prompt], output: Str, places: Size) {
  require listed.is_empty()
  claim if rest_of(output, skips_in(output, usable(listed, expected)), places) returns rest
      and lines.read(output, places) returns all {
    not rest.has_skipped and rest.lines == all
  }
}
