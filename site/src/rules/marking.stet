// Marks a whole class on one test.
import ./allowances { Allowances, lenient, strict }
import ./difference { Difference, first_difference }
import ./exactness { is_first_difference, is_wrong_in_any_order }
import ./exercise { Exercise, Places, Student, Test, places_for }
import ./lines { Line }
import ./matching { Gist, allowing_more_keeps_a_match, gist, gists, matches }
import ./prompts { Prompts }
import ./search { suffices }
import ./skipping { Rest, skips_in }

// A `near` output fails as things stand, but more allowances would pass it. Only a student can be
// `incomplete`, and never one output.
pub table Outcome | label: Str   | is_pass: Bool {
  exact           | "Exact"      | true
  accepted        | "Accepted"   | true
  near            | "Near miss"  | false
  incomplete      | "Incomplete" | false
  wrong           | "Wrong"      | false
  unmarked        | "Not marked" | false
}

pub data Mark {
  key test_id: Int,
  outcome: Outcome = :unmarked,
  remedies: List<Allowances> = [],
  // The first difference under the exercise's allowances.
  first: Difference? = none,
  // The first difference that no allowance would excuse.
  lasting: Difference? = none,
  // For an accepted output, the first difference that an allowance overlooked, if it needs one.
  excused: Difference? = none,
  has_skipped_prompts: Bool = false,
}

pub fn Mark.to_show(self) -> Difference? {
  if @first is none { @excused } else { @first }
}

// A real mistake that a smaller slip stands in front of.
pub fn Mark.deeper(self) -> Difference? {
  claim result is none or result == @lasting

  (first, lasting) = (try @first, try @lasting)

  is_same = match first.problem {
    // A missing line has no one place in the student's text, so it's known by the expected line.
    :missing(_) => first.expected == lasting.expected
    // The value is named, though the line that has ended has just one place for it and its space.
    :changed if first.leads_to_value =>
      first.actual == lasting.actual and first.expected == lasting.expected
    // A student who prints 2, 3, 4 for 1, 2, 3 is asked for the 1 once, and not again at the 4.
    :changed if first.cause is none =>
      first.actual == lasting.actual or first.expected == lasting.expected
    else => first.actual == lasting.actual
  }

  if is_same { none } else { lasting }
}

// Turns a mark of what's left into one of the whole output.
fn Mark.in_original(self, rest: Rest) -> Mark {
  claim result.test_id == @test_id and result.remedies == @remedies
  claim result.outcome == if rest.has_skipped and @outcome == :exact { :accepted } else { @outcome }
  claim result.has_skipped_prompts == (rest.has_skipped or @has_skipped_prompts)
  claim if rest.has_skipped {
    result.to_show() == @to_show().map(found => rest.in_original(found))
      and result.lasting == @lasting.map(found => rest.in_original(found))
  } else {
    result == self
  }

  if not rest.has_skipped { return self }
  Mark {
    ..self,
    outcome: if @outcome == :exact { :accepted } else { @outcome },
    first: @first.map(found => rest.in_original(found)),
    lasting: @lasting.map(found => rest.in_original(found)),
    excused: @excused.map(found => rest.in_original(found)),
    has_skipped_prompts: true,
  }
}

// All that an output's mark depends on. There's nothing here of any other test, or of the input.
data Terms {
  test_id: Int,
  expected: Text,
  chosen_places: Places?,
  allowed: Allowances,
  prompts: Prompts,
}

fn Terms.equals_but_for_prompts(self, other: Terms) -> Bool {
  Terms { ..self, prompts: other.prompts } == other
}

// One test's marks, kept with what they were worked out from, so that they can be used again.
pub type Sheet { terms: Terms, outputs: List<Text?>, pub readonly marks: List<Mark> }
  claim @marks.size == @outputs.size
  claim every at in 0..@marks.size { is_mark_under(@marks[at], @terms, @outputs[at]) }

fn Sheet.new(terms: Terms, outputs: List<Text?>, known: read Sheet?) -> Sheet {
  proved require if known is some(sheet) { sheet.terms.equals_but_for_prompts(terms) }
  claim result.terms == terms and result.outputs == outputs

  places = places_for(terms.expected, terms.chosen_places)
  expected = lines.read(terms.expected, places)
  used = skipping.usable(terms.prompts, terms.expected)
  used_before = skipping.usable(known?.terms.prompts else [], terms.expected)
  var marks = List<Mark>()
  for at, output in outputs {
    invariant marks.size == at
    invariant every done in 0..at { is_mark_under(marks[done], terms, outputs[done]) }

    printed = output else {
      marks.push(Mark { test_id: terms.test_id })
      continue
    }

    // A letter that's typed in the list of prompts changes what's skipped in few outputs, if any.
    if known is some(sheet)
        and sheet.outputs.find(output) is some(same)
        and (used == used_before or skips_in(printed, used) == skips_in(printed, used_before)) {
      marks.push(sheet.marks[same])
    } else {
      rest = skipping.rest_of(printed, skips_in(printed, used), places)
      marks.push(mark(terms.test_id, expected, rest.lines, terms.allowed).in_original(rest))
    }
  }

  Sheet { terms, outputs, marks }
}

// `earlier` only saves work, so it may have any sheets at all.
pub fn mark_test(work: Exercise, test: Test, earlier: [Sheet]) -> Sheet {
  // Every student is marked by the exercise's allowances, whoever else is in the class.
  claim result.marks.size == work.students.size
  claim every i in 0..work.students.size {
    is_mark_of(result.marks[i], work, test, work.students[i])
  }

  terms = Terms {
    test_id: test.id,
    expected: test.expected,
    chosen_places: work.chosen_places,
    allowed: work.allowed,
    prompts: work.prompts,
  }

  outputs = work.students.map(student => student.output(test.id))
  known: read Sheet? = earlier.first_where(sheet => sheet.terms.equals_but_for_prompts(terms))
  if known is some(sheet) and sheet.terms == terms and sheet.outputs == outputs { return sheet }
  Sheet(terms, outputs, known)
}

pub spec fn is_mark_of(given: Mark, work: Exercise, test: Test, student: Student) -> Bool {
  terms = Terms {
    test_id: test.id,
    expected: test.expected,
    chosen_places: work.chosen_places,
    allowed: work.allowed,
    prompts: work.prompts,
  }

  is_mark_under(given, terms, student.output(test.id))
}

// The mark is just what `mark` would give afresh, so all that `mark` claims is true of it.
spec fn is_mark_under(given: Mark, terms: Terms, output: Text?) -> Bool {
  places = places_for(terms.expected, terms.chosen_places)
  printed = output else return given == Mark { test_id: terms.test_id }
  expected = lines.read(terms.expected, places)
  rest = skipping.left_for(terms.expected, terms.prompts, printed, places)
  given == mark(terms.test_id, expected, rest.lines, terms.allowed).in_original(rest)
    and given.test_id == terms.test_id
    and given.outcome != :incomplete
    and given.outcome.is_pass == matches(expected, rest.lines, terms.allowed)
}

// A mark tells the truth about its own test's expected output, and what's left of the student's.
pub proof fn marks_are_fair(given: Mark, work: Exercise, test: Test, student: Student) {
  require is_mark_of(given, work, test, student)
  claim if student.output(test.id) is some(output)
      and places_for(test.expected, work.chosen_places) returns places
      and lines.read(test.expected, places) returns expected
      and skipping.left_for(test.expected, work.prompts, output, places) returns rest
      and mark(test.id, expected, rest.lines, work.allowed) returns of_rest {
    is_fair(of_rest, expected, rest.lines, work.allowed) and given == of_rest.in_original(rest)
  }
}

// With no prompts listed, a mark is that of the whole output, as it was before there were prompts.
pub proof fn no_prompts_change_nothing(given: Mark, work: Exercise, test: Test, student: Student) {
  require is_mark_of(given, work, test, student) and work.prompts.is_empty()
  claim if student.output(test.id) is some(output)
      and places_for(test.expected, work.chosen_places) returns places
      and lines.read(test.expected, places) returns expected
      and lines.read(output, places) returns actual
      and skipping.rest_of(
        output,
        skips_in(output, skipping.usable(work.prompts, test.expected)),
        places,
      ) returns _
      and mark(test.id, expected, actual, work.allowed) returns plain {
    given == plain
  }

  output = student.output(test.id) else return
  places = places_for(test.expected, work.chosen_places)
  skipping.skips_nothing_unlisted(test.expected, work.prompts, output, places)
}

// All that a mark says about two outputs is true of them.
spec fn is_fair(given: Mark, expected: [Line], actual: [Line], allowed: Allowances) -> Bool {
  shown_under = if given.outcome.is_pass { strict } else { allowed }
  given.outcome == deserved(expected, actual, allowed)
    and given.remedies.is_empty() == (given.outcome == :wrong)
    and every remedy in given.remedies { matches(expected, actual, remedy) }
    and every tried: Allowances {
      if matches(expected, actual, tried) returns true { suffices(tried, given.remedies) }
    }
    and is_first_difference(expected, actual, allowed, given.first)
    and is_first_difference(expected, actual, shown_under, given.to_show())
    and if given.outcome == :wrong {
      is_real_mistake(expected, actual, allowed, given.lasting)
    } else {
      given.lasting is none
    }
}

spec fn deserved(expected: [Line], actual: [Line], allowed: Allowances) -> Outcome {
  if matches(expected, actual, strict) { return :exact }
  if matches(expected, actual, allowed) { return :accepted }
  if matches(expected, actual, lenient) { :near } else { :wrong }
}

// The first difference with everything allowed, perhaps apart from line order if that's off.
// Either way, it's one that line order wouldn't excuse.
spec fn is_real_mistake(
  expected: [Line],
  actual: [Line],
  allowed: Allowances,
  found: Difference?,
) -> Bool {
  found is some(mistake)
    and is_wrong_in_any_order(expected, actual, lenient, mistake)
    and (is_first_difference(expected, actual, lenient, found)
      or (not allowed.has(:line_order)
        and is_first_difference(expected, actual, lenient.minus(:line_order), found)))
}

fn mark(test_id: Int, expected: [Line], actual: [Line], allowed: Allowances) -> Mark {
  claim result.test_id == test_id and result.outcome.is_pass == matches(expected, actual, allowed)
  claim is_fair(result, expected, actual, allowed) and not result.has_skipped_prompts

  proof allowing_more_keeps_a_match(expected, actual, strict, allowed)
  remedies = search.remedies(expected, actual)
  first = first_difference(expected, actual, allowed)
  if first is none {
    excused = first_difference(expected, actual, strict)
    return Mark {
      test_id,
      outcome: if excused is none { :exact } else { :accepted },
      remedies,
      excused,
    }
  }

  if not remedies.is_empty() { return Mark { test_id, outcome: :near, remedies, first } }
  Mark { test_id, outcome: :wrong, first, lasting: real_mistake(expected, actual, allowed) }
}

// Lines are compared in order if they can be. Otherwise one wrong "yes" among many would be blamed
// on the last of them.
fn real_mistake(expected: [Line], actual: [Line], allowed: Allowances) -> Difference? {
  claim if not matches(expected, actual, lenient) {
    is_real_mistake(expected, actual, allowed, result)
  }

  if not allowed.has(:line_order) {
    proof allowing_more_keeps_a_match(expected, actual, lenient.minus(:line_order), lenient)
    in_order = try first_difference(expected, actual, lenient.minus(:line_order))
    if outlasts_reordering(in_order, expected, actual) { return in_order }
  }

  first_difference(expected, actual, lenient)
}

fn outlasts_reordering(found: Difference, expected: [Line], actual: [Line]) -> Bool {
  (wanted, printed) = (gists(expected, lenient), gists(actual, lenient))
  if found.expected is some(due) and excess(expected[due.line], wanted, printed) >= 0 {
    return false
  }

  found.problem is :missing(_) or excess(actual[found.actual.line], wanted, printed) > 0
}

// How many more times a line was printed than it's wanted.
fn excess(line: Line, wanted: [Gist], printed: [Gist]) -> Int {
  said = gist(line.tokens, lenient)
  printed.count(other => other == said) - wanted.count(other => other == said)
}

// What the page works out from a mark. The fewest allowances that it lists would pass the student,
// and so would adding those that it suggests. In each case, no smaller choice would.
pub proof fn advice_is_best(
  given: Mark,
  expected: [Line],
  actual: [Line],
  allowed: Allowances,
  rival: Allowances,
) {
  require is_fair(given, expected, actual, allowed)
  require matches(expected, actual, rival) returns _

  spec listed = search.fewest(given.remedies, allowed)
  spec suggested = search.fewest_to_add(given.remedies, allowed)
  claim (listed is none) == (given.outcome == :wrong)
  claim if listed is some(best) { matches(expected, actual, best) }
  claim if suggested is some(extra) and rival.includes(allowed) and rival.includes(extra) {
    matches(expected, actual, rival)
  }

  claim if matches(expected, actual, rival) {
    listed is some(best) and best.count() <= rival.count()
  }

  claim if matches(expected, actual, rival) {
    suggested is some(extra) and extra.count() <= rival.without(allowed).count()
  }

  // The switches rely on this to say what they would change, without marking the class again.
  claim suffices(rival, given.remedies) == matches(expected, actual, rival)

  if given.remedies.first_where(one => rival.includes(one)) is some(remedy) {
    allowing_more_keeps_a_match(expected, actual, remedy, rival)
  }

  prove every remedy in given.remedies {
    if rival.includes(allowed) and rival.includes(remedy.without(allowed)) {
      rival.includes(remedy)
    }
  }

  prove every remedy in given.remedies {
    if rival.includes(remedy) { remedy.count() <= rival.count() }
  }

  prove every remedy in given.remedies {
    if rival.includes(remedy) {
      remedy.without(allowed).count() <= rival.without(allowed).count()
    }
  }
}
