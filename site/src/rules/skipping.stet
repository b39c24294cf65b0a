// Skips the prompts in a student's output, and finds a place in what's left in the original again.
import ./difference { Difference, Place }
import ./lines { Line }
import ./prompts { Prompt }

// A test doesn't use a prompt that starts a line of its own expected output.
pub fn usable(listed: [Prompt], expected: Str) -> List<List<Char>> {
  wanted = chars_by_line(expected)
  listed
    .map(prompt => prompt.char_list())
    .filter(prompt => not wanted.any(line => line.starts_with(prompt)))
}

fn chars_by_line(output: Str) -> List<List<Char>> {
  lines.split(output).map(line => line.char_list())
}

// How many characters at the start of each line are prompts.
pub fn skips_in(output: Str, used: [List<Char>]) -> List<Int> {
  chars_by_line(output).map(line => skip_in(line, used))
}

fn skip_in(line: [Char], used: [List<Char>]) -> Int {
  var end = 0
  loop {
    size = longest_fit(line[end..], used)
    if size == 0 { return end }
    end += size
  }
}

// This is 0 if no prompt starts the text.
fn longest_fit(text: [Char], used: [List<Char>]) -> Int {
  var longest = 0
  for prompt in used {
    if prompt.size > longest and text.starts_with(prompt) { longest = prompt.size }
  }

  longest
}

// What's left of an output. `starts` says where each of its lines begins in the original, and `end`
// is just past the original's last line.
pub data Rest { lines: List<Line>, starts: List<Place>, end: Place, has_skipped: Bool }

// A line is read only after its prompts are gone, since one may end in the middle of a word.
pub fn rest_of(output: Str, skips: [Int], places: Size) -> Rest {
  var kept = List<Line>(), starts = List<Place>()
  for at, line in chars_by_line(output) {
    if skips[at] > 0 and skips[at] == line.size { continue }
    kept.push(lines.read_line(line[skips[at]..], places))
    starts.push(Place { line: at, column: skips[at] })
  }

  Rest { lines: kept, starts, end: Place { line: skips.size }, has_skipped: skips.any(n => n > 0) }
}

// What's left of an output for a test that expects this.
pub spec fn left_for(expected: Str, listed: [Prompt], output: Str, places: Size) -> Rest {
  rest_of(output, skips_in(output, usable(listed, expected)), places)
}

pub fn Rest.in_original(self, found: Difference) -> Difference {
  start = @start_of(found.actual.line)
  Difference {
    ..found,
    actual: Place { line: start.line, column: start.column + found.actual.column },
    problem: match found.problem {
      :repeated(first) => :repeated(@start_of(first).line)
      :misplaced(due) => :misplaced(@start_of(due).line)
      :changed | :extra | :missing(_) => found.problem
    },
  }
}

fn Rest.start_of(self, line: Int) -> Place {
  if line == @starts.size { @end } else { @starts[line] }
}
