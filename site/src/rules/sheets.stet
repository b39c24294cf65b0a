// Marks a whole class on one test, and keeps those marks so that they can be used again.
import ./allowances { Allowances }
import ./decimal_places { Places, places_for }
import ./exercise { Exercise, Student, Test }
import ./fairness { is_fair }
import ./lines
import ./marking { Mark, mark }
import ./matching { matches }
import ./prompts { Prompts }
import ./skipping { skips_in }

// All that an output's mark depends on. There's nothing here of any other test, or of the input.
data Terms {
  test_id: Int,
  expected: Text,
  chosen_places: Places?,
  allowed: Allowances,
  prompts: Prompts,
}

fn Terms.equals_but_for_prompts(self, other: Terms) -> Bool {
  Terms { ..self, prompts: other.prompts } == other
}

// One test's marks, kept with what they were worked out from, so that they can be used again.
pub type Sheet { terms: Terms, outputs: List<Text?>, pub readonly marks: List<Mark> }
  claim @marks.size == @outputs.size
  claim every at in 0..@marks.size { is_mark_under(@marks[at], @terms, @outputs[at]) }

fn Sheet.new(terms: Terms, outputs: List<Text?>, known: read Sheet?) -> Sheet {
  proved require if known is some(sheet) { sheet.terms.equals_but_for_prompts(terms) }
  claim result.terms == terms and result.outputs == outputs

  places = places_for(terms.expected, terms.chosen_places)
  expected = lines.read(terms.expected, places)
  used = skipping.usable(terms.prompts, terms.expected)
  used_before = skipping.usable(known?.terms.prompts else [], terms.expected)
  var marks = List<Mark>()
  for at, output in outputs {
    invariant marks.size == at
    invariant every done in 0..at { is_mark_under(marks[done], terms, outputs[done]) }

    printed = output else {
      marks.push(Mark { test_id: terms.test_id })
      continue
    }

    // A letter that's typed in the list of prompts changes what's skipped in few outputs, if any.
    if known is some(sheet)
        and sheet.outputs.find(output) is some(same)
        and (used == used_before or skips_in(printed, used) == skips_in(printed, used_before)) {
      marks.push(sheet.marks[same])
    } else {
      rest = skipping.rest_of(printed, skips_in(printed, used), places)
      marks.push(mark(terms.test_id, expected, rest.lines, terms.allowed).in_original(rest))
    }
  }

  Sheet { terms, outputs, marks }
}

// `earlier` only saves work, so it may have any sheets at all.
pub fn mark_test(work: Exercise, test: Test, earlier: [Sheet]) -> Sheet {
  // Every student is marked by the exercise's allowances, whoever else is in the class.
  claim result.marks.size == work.students.size
  claim every i in 0..work.students.size {
    is_mark_of(result.marks[i], work, test, work.students[i])
  }

  terms = Terms {
    test_id: test.id,
    expected: test.expected,
    chosen_places: work.chosen_places,
    allowed: work.allowed,
    prompts: work.prompts,
  }

  outputs = work.students.map(student => student.output(test.id))
  known: read Sheet? = earlier.first_where(sheet => sheet.terms.equals_but_for_prompts(terms))
  if known is some(sheet) and sheet.terms == terms and sheet.outputs == outputs { return sheet }
  Sheet(terms, outputs, known)
}

pub spec fn is_mark_of(given: Mark, work: Exercise, test: Test, student: Student) -> Bool {
  terms = Terms {
    test_id: test.id,
    expected: test.expected,
    chosen_places: work.chosen_places,
    allowed: work.allowed,
    prompts: work.prompts,
  }

  is_mark_under(given, terms, student.output(test.id))
}

// The mark is just what `mark` would give afresh, so all that `mark` claims is true of it.
spec fn is_mark_under(given: Mark, terms: Terms, output: Text?) -> Bool {
  places = places_for(terms.expected, terms.chosen_places)
  printed = output else return given == Mark { test_id: terms.test_id }
  expected = lines.read(terms.expected, places)
  rest = skipping.left_for(terms.expected, terms.prompts, printed, places)
  given == mark(terms.test_id, expected, rest.lines, terms.allowed).in_original(rest)
    and given.test_id == terms.test_id
    and given.outcome != :incomplete
    and given.outcome.is_pass == matches(expected, rest.lines, terms.allowed)
}

// A mark tells the truth about its own test's expected output, and what's left of the student's.
pub proof fn marks_are_fair(given: Mark, work: Exercise, test: Test, student: Student) {
  require is_mark_of(given, work, test, student)
  claim if student.output(test.id) is some(output)
      and places_for(test.expected, work.chosen_places) returns places
      and lines.read(test.expected, places) returns expected
      and skipping.left_for(test.expected, work.prompts, output, places) returns rest
      and mark(test.id, expected, rest.lines, work.allowed) returns of_rest {
    is_fair(of_rest, expected, rest.lines, work.allowed) and given == of_rest.in_original(rest)
  }
}

// With no prompts listed, a mark is that of the whole output.
pub proof fn no_prompts_change_nothing(given: Mark, work: Exercise, test: Test, student: Student) {
  require is_mark_of(given, work, test, student) and work.prompts.is_empty()
  claim if student.output(test.id) is some(output)
      and places_for(test.expected, work.chosen_places) returns places
      and lines.read(test.expected, places) returns expected
      and lines.read(output, places) returns actual
      and skipping.rest_of(
        output,
        skips_in(output, skipping.usable(work.prompts, test.expected)),
        places,
      ) returns _
      and mark(test.id, expected, actual, work.allowed) returns plain {
    given == plain
  }

  output = student.output(test.id) else return
  places = places_for(test.expected, work.chosen_places)
  skipping.skips_nothing_unlisted(test.expected, work.prompts, output, places)
}
