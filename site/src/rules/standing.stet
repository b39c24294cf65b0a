// Each student's result over all the tests that count.
import ./allowances { Allowance, Allowances }
import ./decimal_places { places_for }
import ./exercise { Exercise, Student, Test }
import ./lines
import ./marking { Mark, Outcome }
import ./matching { matches }
import ./search { suffices }
import ./sheets { Sheet, is_mark_of, mark_test }
import ./skipping

pub data Standing {
  key name: Text,
  outcome: Outcome,
  // The combinations of allowances that reconcile all the tests at once.
  remedies: List<Allowances>,
  // One for each test that counts, in order.
  marks: List<Mark>,
}

fn Standing.new(name: Str, marks: [Mark]) -> Standing {
  claim result.name == name and result.marks == marks and sums_up(result)

  remedies = search.shared(marks.map(mark => mark.remedies))
  Standing { name, outcome: overall(marks), remedies, marks }
}

// A student's result and remedies follow from their marks.
spec fn sums_up(given: Standing) -> Bool {
  given.outcome == deserved(given.marks) and every tried: Allowances {
    suffices(tried, given.remedies) == reconciles_all(tried, given.marks)
  }
}

spec fn deserved(marks: [Mark]) -> Outcome {
  if every mark in marks { mark.outcome == :unmarked } { return :unmarked }
  if any mark in marks { mark.outcome == :wrong } { return :wrong }
  if any mark in marks { mark.outcome == :unmarked } { return :incomplete }
  if any mark in marks { mark.outcome == :near } { return :near }
  if any mark in marks { mark.outcome == :accepted } { :accepted } else { :exact }
}

// advice_is_best shows that a mark's remedies suffice just when its outputs match.
spec fn reconciles_all(tried: Allowances, marks: [Mark]) -> Bool {
  not marks.is_empty() and every mark in marks { suffices(tried, mark.remedies) }
}

fn overall(marks: [Mark]) -> Outcome {
  outcomes = marks.map(mark => mark.outcome)
  if outcomes.all(outcome => outcome == :unmarked) { return :unmarked }
  if outcomes.has(:wrong) { return :wrong }
  if outcomes.has(:unmarked) { return :incomplete }
  if outcomes.has(:near) { return :near }
  if outcomes.has(:accepted) { :accepted } else { :exact }
}

pub fn Standing.passed(self) -> Int { @marks.count(mark => mark.outcome.is_pass) }

pub fn Standing.first_failed(self) -> Mark? { @marks.first_where(mark => mark.first is not none) }

pub fn Standing.uses_allowances(self) -> Bool { @marks.any(mark => mark.excused is not none) }

// The mark that most needs a look. This is none only if no test counts.
pub fn Standing.foremost(self) -> Mark? {
  @marks.min_by(mark => match mark.outcome {
    :wrong | :near => 0
    :accepted if mark.excused is not none => 1
    :accepted => 2
    :exact => 3
    :incomplete | :unmarked => 4
  })
}

pub fn sheets_for(work: Exercise, earlier: [Sheet]) -> List<Sheet> {
  claim result.size == work.counted().size
  claim every at in 0..result.size {
    result[at].marks.size == work.students.size and every i in 0..work.students.size {
      is_mark_of(result[at].marks[i], work, work.counted()[at], work.students[i])
    }
  }

  work.counted().map(test => mark_test(work, test, earlier))
}

pub fn mark_class(work: Exercise, earlier: [Sheet] = []) -> List<Standing> {
  // Every student is marked by the exercise's allowances, whoever else is in the class.
  claim result.size == work.students.size
  claim every i in 0..result.size {
    result[i].name == work.students[i].name
      and result[i].outcome.is_pass == deserves_pass(work, work.students[i], work.allowed)
  }

  claim every i in 0..result.size {
    are_marks_of(result[i].marks, work, work.students[i]) and sums_up(result[i])
  }

  by_test = sheets_for(work, earlier)
  List.filled_by(work.students.size, i => {
    marks = by_test.map(sheet => sheet.marks[i])
    prove are_marks_of(marks, work, work.students[i])
    proof passes_every_test(marks, work, work.students[i])
    Standing(work.students[i].name, marks)
  })
}

proof fn passes_every_test(marks: [Mark], work: Exercise, student: Student) {
  require are_marks_of(marks, work, student)
  claim deserved(marks).is_pass == deserves_pass(work, student, work.allowed)

  prove every at, test in work.counted() {
    marks[at].outcome != :incomplete
      and marks[at].outcome.is_pass == passes(work, test, student, work.allowed)
  }

  prove deserved(marks).is_pass
    == (not marks.is_empty() and every mark in marks { mark.outcome.is_pass })
}

spec fn are_marks_of(marks: [Mark], work: Exercise, student: Student) -> Bool {
  marks.size == work.counted().size
    and every at, test in work.counted() { is_mark_of(marks[at], work, test, student) }
}

spec fn deserves_pass(work: Exercise, student: Student, allowed: Allowances) -> Bool {
  any test in work.tests { not test.expected.is_empty() } and every test in work.tests {
    test.expected.is_empty() or passes(work, test, student, allowed)
  }
}

spec fn passes(work: Exercise, test: Test, student: Student, allowed: Allowances) -> Bool {
  places = places_for(test.expected, work.chosen_places)
  student.output(test.id) is some(output)
    and matches(
      lines.read(test.expected, places),
      skipping.left_for(test.expected, work.prompts, output, places).lines,
      allowed,
    )
}

// The fewest allowances that the page lists would reconcile all of a student's tests at once, and
// so would adding those that it suggests. In each case, no smaller choice would. It has neither
// just when no combination would do, as when an output is lacking.
pub proof fn shared_advice_is_best(given: Standing, allowed: Allowances, rival: Allowances) {
  require sums_up(given)

  spec listed = search.fewest(given.remedies, allowed)
  spec suggested = search.fewest_to_add(given.remedies, allowed)
  claim (listed is none) == (suggested is none)
  claim if listed is some(best) { reconciles_all(best, given.marks) }
  claim if suggested is some(extra) and rival.includes(allowed) and rival.includes(extra) {
    reconciles_all(rival, given.marks)
  }

  claim if reconciles_all(rival, given.marks) {
    listed is some(best) and best.count() <= rival.count()
  }

  claim if reconciles_all(rival, given.marks) {
    suggested is some(extra) and extra.count() <= rival.without(allowed).count()
  }

  prove every remedy in given.remedies {
    if rival.includes(remedy) { remedy.count() <= rival.count() }
  }

  prove every remedy in given.remedies {
    if rival.includes(remedy) {
      remedy.without(allowed).count() <= rival.without(allowed).count()
    }
  }
}

// How many students pass this one test.
pub fn passes_of(class: [Standing], test_id: Int) -> Int {
  class.count(one => one.marks.any(mark => mark.test_id == test_id and mark.outcome.is_pass))
}

// How many students' results would change if this one allowance were switched.
pub fn swing(class: [Standing], allowed: Allowances, allowance: Allowance) -> Int {
  class.count(
    one => suffices(allowed.plus(allowance), one.remedies)
      and not suffices(allowed.minus(allowance), one.remedies)
  )
}

// How many students have this allowance among their fewest.
pub fn demand(class: [Standing], allowed: Allowances, allowance: Allowance) -> Int {
  class.count(one => search.fewest(one.remedies, allowed) is some(best) and best.has(allowance))
}
