// Writes the message that a mentor sends to a student. It's plain text that doesn't rely on columns
// lining up, so it survives being pasted into a chat.
import ../rules/difference { Difference, Place }
import ../rules/exercise { Exercise, Test, are_distinct }
import ../rules/lines
import ../rules/marking { Mark }
import ../rules/standing { Standing }
import ./phrases { Language, Phrase }
import ./quoting
import ./visible

// The two original texts that a difference points into.
pub data Texts { expected: Text, actual: Text }

pub fn texts_for(work: Exercise, name: Str, test: Test) -> Texts {
  // Nobody is quoted a classmate's output, or their own for another test.
  claim result.expected == test.expected
  claim result.actual.is_empty() or any student in work.students {
    student.name == name and student.output(test.id) == result.actual
  }

  claim if are_distinct(work.students) {
    every student in work.students {
      if student.name == name { result.actual == (student.output(test.id) else "") }
    }
  }

  Texts { expected: test.expected, actual: work.student(name)?.output(test.id) else "" }
}

// Returns none for a student who hasn't been marked.
pub fn write(work: Exercise, standing: Standing, language: Language) -> Text? {
  verdict = match standing.outcome {
    :exact => phrases.exact
    :accepted if not standing.uses_allowances() => phrases.accepted_plainly
    :accepted if standing.marks.any(mark => mark.has_skipped_prompts) =>
      phrases.accepted_with_prompts
    :accepted => phrases.accepted
    :near => phrases.nearly
    :wrong => phrases.not_yet
    :incomplete => phrases.incomplete
    :unmarked => return none
  }

  // A lone test with no input has nothing to be told apart by.
  names_tests = work.counted() != [Test { ..work.tests[0], input: "" }]
  var paragraphs: List<Text> = [heading(standing.name, work.title, language)]
  if names_tests {
    paragraphs.push(phrases.passed(standing.passed(), standing.marks.size).say(language))
  }

  paragraphs.push(verdict.say(language))
  reported = worth_reporting(standing)
  for mark in reported {
    number = work.number_of(mark.test_id) else panic("a mark is for one of its exercise's tests")
    test = work.tests[number - 1]
    if mark.to_show() is none {
      paragraphs.push(phrases.lacking(number).say(language))
      continue
    }

    if names_tests { paragraphs.push(introduce(test, number, language)) }
    paragraphs.extend(differences(mark, texts_for(work, standing.name, test), language))
  }

  if standing.marks.any(mark => mark.outcome.is_pass and mark.has_skipped_prompts) {
    paragraphs.push(phrases.prompts_tip.say(language))
  }

  if reported.any(mark => mark.to_show() is not none) {
    paragraphs.push(phrases.legend.say(language))
  }

  paragraphs.join("\n\n")
}

fn worth_reporting(standing: Standing) -> List<Mark> {
  if standing.outcome == :accepted and standing.foremost() is some(first) {
    return if first.excused is none { [] } else { [first] }
  }

  standing.marks.filter(mark => not mark.outcome.is_pass)
}

fn introduce(test: Test, number: Int, language: Language) -> Text {
  title = phrases.test_title(number).say(language)
  if test.input.is_empty() { return title }
  "{title}\n{phrases.input.say(language)}\n{visible.show_lines(test.input)}"
}

fn differences(mark: Mark, texts: Texts, language: Language) -> List<Text> {
  first = mark.to_show() else return []
  second = mark.second() else return [explain(first, texts, language)]
  [explain(first, texts, language), phrases.also.say(language), explain(second, texts, language)]
}

fn heading(name: Str, title: Str, language: Language) -> Text {
  greeting = phrases.greeting(name).say(language)
  if title.is_blank() {
    greeting
  } else {
    "{greeting}\n{phrases.subject(title.trim()).say(language)}"
  }
}

// Each quoted line stands alone, so that it keeps its own direction in an Arabic message.
fn explain(found: Difference, texts: Texts, language: Language) -> Text {
  var said: List<Text> = [sentence(found, texts, language)]
  if found.problem is not :missing(_) {
    said.extend([phrases.yours.say(language), quote(texts.actual, found.actual)])
  }

  if found.expected is some(due) {
    said.extend([phrases.expected.say(language), quote(texts.expected, due)])
  }

  if found.cause is some(cause) and phrases.tip(cause) is some(tip) { said.push(tip.say(language)) }
  said.join("\n")
}

pub fn sentence(found: Difference, texts: Texts, language: Language) -> Text {
  "{where_is(found.actual).say(language)}: {what_is(found, texts).say(language)}"
}

pub fn where_is(place: Place) -> Phrase { phrases.place(place.line + 1, place.column + 1) }

pub fn what_is(found: Difference, texts: Texts) -> Phrase {
  here = line_at(texts.actual, found.actual)
  due = found.expected.map(place => line_at(texts.expected, place)) else []
  match found.problem {
    :changed =>
      phrases.changed(here.get(found.actual.column), due.get(found.expected?.column else 0))
    :missing(_) if due.is_empty() => phrases.missing_blank
    :missing(has_a_copy) => if has_a_copy { phrases.missing_copy } else { phrases.missing }
    :extra => if here.is_empty() { phrases.extra_blank } else { phrases.extra }
    :repeated(first) => phrases.repeated(first + 1)
    :misplaced(line) => phrases.misplaced(line + 1)
  }
}

fn quote(output: Str, place: Place) -> Text { quoting.quote(line_at(output, place), place.column) }

// The line just past the end of the output is empty.
pub fn line_at(output: Str, place: Place) -> List<Char> {
  (lines.split(output).get(place.line) else "").char_list()
}

// A place means the same line and character to feedback as it did to the marking.
pub proof fn quotes_the_marked_line(output: Str, places: Size, place: Place) {
  claim if lines.read(output, places).get(place.line) is some(marked) {
    line_at(output, place) == marked.chars
  }
}
