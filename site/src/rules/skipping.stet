// Skips the prompts in a student's output, and finds a place in what's left in the original again.
//
// A hidden mark doesn't stop a prompt from being skipped, since allowing hidden marks has to excuse
// one anywhere. But it stays in what's left, so it's marked like any other.
import ./characters { is_hidden }
import ./difference { Difference, Place }
import ./lines { Line, is_faithful }
import ./prompts { Prompt }
import ./tokens { is_text_of }

// A test doesn't use a prompt that starts a line of its own expected output.
pub fn usable(listed: [Prompt], expected: Str) -> List<List<Char>> {
  claim every chars in result {
    any prompt in listed { chars == prompt.char_list() }
      and every line in chars_by_line(expected) { reach(line, chars) == 0 }
  }

  claim every prompt in listed {
    result.has(prompt.char_list())
      or any line in chars_by_line(expected) { reach(line, prompt.char_list()) > 0 }
  }

  wanted = chars_by_line(expected)
  listed
    .map(prompt => prompt.char_list())
    .filter(prompt => wanted.all(line => reach(line, prompt) == 0))
}

fn chars_by_line(output: Str) -> List<List<Char>> {
  claim result.size == output.line_list().size
  claim every at, line in result { is_text_of(output.line_list()[at], line) }

  lines.split(output).map(line => line.char_list())
}

// How far the prompt runs, with any hidden marks before and inside it, or 0 if it doesn't start the
// text.
fn reach(text: [Char], prompt: [Char]) -> Int {
  claim 0 <= result <= text.size
  claim result == 0 or visible(text[..result]) == visible(prompt)
  claim if text.starts_with(prompt) { result == prompt.size }

  var end = 0, matched = 0
  while matched < prompt.size {
    invariant visible(text[..end]) == visible(prompt[..matched])
    invariant if text.starts_with(prompt) { end == matched }

    c = text.get(end) else return 0
    if c == prompt[matched] { matched += 1 } else if not is_hidden(c) { return 0 }
    end += 1
  }

  end
}

spec fn visible(chars: [Char]) -> [Char] { chars.filter(c => not is_hidden(c)) }

fn longest_reach(text: [Char], used: [List<Char>]) -> Int {
  claim 0 <= result <= text.size
  claim result == 0 or any prompt in used { result == reach(text, prompt) }
  claim every prompt in used { reach(text, prompt) <= result }

  var longest = 0
  for prompt in used { longest = max(longest, reach(text, prompt)) }
  longest
}

// The columns of one printed prompt. Unless it's just as listed, its hidden marks are kept.
pub data Skip { from: Int, to: Int, is_as_listed: Bool }

fn end_of(skips: [Skip]) -> Int { skips.last()?.to else 0 }

// The prompts at the start of each line.
pub fn skips_in(output: Str, used: [List<Char>]) -> List<List<Skip>> {
  claim result.size == chars_by_line(output).size
  claim every at, line in chars_by_line(output) {
    are_prompts(line, result[at], used)
      and longest_reach(line[end_of(result[at])..], used) == 0
      and result[at].is_empty() == (longest_reach(line, used) == 0)
  }

  chars_by_line(output).map(line => skips_on(line, used))
}

fn skips_on(line: [Char], used: [List<Char>]) -> List<Skip> {
  claim are_prompts(line, result, used) and longest_reach(line[end_of(result)..], used) == 0
  claim result.is_empty() == (longest_reach(line, used) == 0)

  var skips = List<Skip>()
  loop {
    invariant are_prompts(line, skips, used)

    from = end_of(skips)
    to = from + longest_reach(line[from..], used)
    if to == from { return skips }
    skips.push(Skip { from, to, is_as_listed: used.any(prompt => prompt == line[from..to]) })
  }
}

// They're back to back from the start of the line, and each is the longest prompt that fits there.
spec fn are_prompts(line: [Char], skips: [Skip], used: [List<Char>]) -> Bool {
  0 <= end_of(skips) <= line.size and every at, skip in skips {
    skip.from == (if at == 0 { 0 } else { skips[at - 1].to })
      and 0 <= skip.from < skip.to <= line.size
      and skip.to == skip.from + longest_reach(line[skip.from..], used)
      and skip.is_as_listed == any prompt in used { prompt == line[skip.from..skip.to] }
  }
}

// The places of all that one line holds besides its prompts.
fn left_on(line: [Char], at: Int, skips: [Skip]) -> List<Place> {
  claim every place: Place {
    result.has(place) == (place.line == at and is_left(line, place.column, skips))
  }

  marks = skips
    .filter(skip => not skip.is_as_listed)
    .flat_map(skip => places_on(at, skip.from, skip.to))
    .filter(place => is_hidden(line[place.column]))
  marks + places_on(at, end_of(skips), line.size)
}

fn places_on(line: Int, from: Int, to: Int) -> List<Place> {
  claim every place: Place {
    result.has(place) == (place.line == line and from <= place.column < to)
  }

  List.filled_by(to - from, offset => Place { line, column: from + offset })
}

spec fn is_left(line: [Char], column: Int, skips: [Skip]) -> Bool {
  end_of(skips) <= column < line.size or any skip in skips {
    not skip.is_as_listed
      and skip.from <= column < skip.to
      and line.get(column) is some(c)
      and is_hidden(c)
  }
}

// Where a line of what's left came from. It runs from `start`, after its prompts, to `end`.
// `places` has the place of each of its characters.
pub data Origin { start: Place, end: Place, places: List<Place> }

// A line of only prompts is skipped whole. Any hidden marks on it go to the next line that's left,
// or else to the last, or if there's none they make a line of their own.
fn origins_of(whole: [List<Char>], skips: [List<Skip>]) -> List<Origin> {
  // All that each line holds besides its prompts is there, line after line.
  claim result.flat_map(origin => origin.places) == all_left(whole, skips, whole.size)

  spec due = kept_lines(whole, skips, whole.size)
  claim if due.is_empty() { result.size <= 1 } else { result.map(origin => origin.start) == due }

  var origins = List<Origin>(), waiting = List<Place>()
  for at, line in whole {
    invariant origins.flat_map(origin => origin.places) + waiting == all_left(whole, skips, at)
    invariant origins.map(origin => origin.start) == kept_lines(whole, skips, at)

    waiting.extend(left_on(line, at, skips[at]))
    start = Place { line: at, column: end_of(skips[at]) }
    if start.column > 0 and line[start.column..].all(is_hidden) { continue }
    end = Place { line: at, column: line.size }
    origins.push(Origin { start, end, places: replace(edit waiting, []) })
  }

  first = waiting.first() else return origins
  if origins.is_empty() {
    end = Place { line: first.line, column: whole[first.line].size }
    origins.push(Origin { start: first, end, places: [] })
  }

  origins[origins.size - 1].places.extend(waiting)
  origins
}

spec fn all_left(whole: [List<Char>], skips: [List<Skip>], count: Int) -> [Place] {
  range_list(0, count).flat_map(at => left_on(whole[at], at, skips[at]))
}

// Where each of the first `count` lines starts, unless it holds prompts and nothing else visible.
spec fn kept_lines(whole: [List<Char>], skips: [List<Skip>], count: Int) -> [Place] {
  range_list(0, count)
    .filter(
      at => end_of(skips[at]) <= 0 or any c in whole[at][end_of(skips[at])..] { not is_hidden(c) }
    )
    .map(at => Place { line: at, column: end_of(skips[at]) })
}

// What's left of an output. `end` is just past the original's last line. If nothing was skipped,
// the lines are the original's own, and need no origins.
pub data Rest { lines: List<Line>, origins: List<Origin>, end: Place, has_skipped: Bool }

// A line is read only after its prompts are gone, since one may end in the middle of a word.
pub fn rest_of(output: Str, skips: [List<Skip>], places: Size) -> Rest {
  spec original = chars_by_line(output)
  claim result.has_skipped == any on_line in skips { not on_line.is_empty() }
  claim result.end == Place { line: skips.size }
  claim if result.has_skipped {
    result.origins == origins_of(original, skips)
      and result.lines.size == result.origins.size
      and every at, line in result.lines {
        line.chars == chars_at(original, result.origins[at].places) and is_faithful(line)
      }
  } else {
    result.lines == lines.read(output, places)
  }

  end = Place { line: skips.size }
  if skips.all(on_line => on_line.is_empty()) {
    return Rest { lines: lines.read(output, places), origins: [], end, has_skipped: false }
  }

  whole = chars_by_line(output)
  origins = origins_of(whole, skips)
  left = origins.map(origin => lines.read_line(chars_at(whole, origin.places), places))
  Rest { lines: left, origins, end, has_skipped: true }
}

fn chars_at(whole: [List<Char>], places: [Place]) -> List<Char> {
  places.map(place => whole[place.line][place.column])
}

// What's left of an output for a test that expects this.
pub spec fn left_for(expected: Str, listed: [Prompt], output: Str, places: Size) -> Rest {
  rest_of(output, skips_in(output, usable(listed, expected)), places)
}

// This is for an output in which something was skipped.
pub fn Rest.in_original(self, found: Difference) -> Difference {
  claim result.expected == found.expected and result.cause == found.cause

  if found.actual.line == @origins.size { return Difference { ..found, actual: @end } }
  origin = @origins[found.actual.line]
  Difference {
    ..found,
    actual: if found.problem == :changed {
      origin.places.get(found.actual.column) else origin.end
    } else {
      origin.start
    },
    problem: match found.problem {
      :repeated(first) => :repeated(@origins[first].start.line)
      :misplaced(due) => :misplaced(@origins[due].start.line)
      :changed | :extra | :missing(_) => found.problem
    },
  }
}

// A changed character in what's left is the same character at its place in the original.
pub proof fn keeps_the_place(output: Str, skips: [List<Skip>], places: Size, found: Difference) {
  claim if rest_of(output, skips, places) returns rest
      and rest.has_skipped
      and rest.in_original(found) returns moved
      and found.problem == :changed
      and rest.lines.get(found.actual.line)?.chars.get(found.actual.column) is some(c) {
    chars_by_line(output)[moved.actual.line][moved.actual.column] == c
  }
}

// No list of prompts can fail an output that has just the expected lines, in whatever order.
pub proof fn spares_expected_lines(expected: Str, listed: [Prompt], output: Str) {
  require every line in chars_by_line(output) { chars_by_line(expected).has(line) }
  claim every on_line in skips_in(output, usable(listed, expected)) { on_line.is_empty() }
}

pub proof fn skips_nothing_unlisted(expected: Str, listed: [Prompt], output: Str, places: Size) {
  require listed.is_empty()
  claim if rest_of(output, skips_in(output, usable(listed, expected)), places) returns rest
      and lines.read(output, places) returns all {
    not rest.has_skipped and rest.lines == all
  }
}
