// Marks a whole class.
import ./allowances { Allowance, Allowances, lenient, strict }
import ./difference { Difference, first_difference }
import ./exercise { Exercise, Student }
import ./lines { Line }
import ./matching { matches }
import ./search { suffices }

// A `near` output fails as things stand, but more allowances would pass it.
pub table Outcome | label: Str   | is_pass: Bool {
  exact           | "Exact"      | true
  accepted        | "Accepted"   | true
  near            | "Near miss"  | false
  wrong           | "Wrong"      | false
  unmarked        | "Not marked" | false
}

pub data Mark {
  key name: Text,
  outcome: Outcome = :unmarked,
  remedies: List<Allowances> = [],
  // The first difference under the exercise's allowances.
  first: Difference? = none,
  // The first difference that no allowance would excuse.
  lasting: Difference? = none,
  // For an accepted output, the first difference that was overlooked.
  excused: Difference? = none,
}

pub fn Mark.to_show(self) -> Difference? {
  if @first is none { @excused } else { @first }
}

// A real mistake that a smaller slip stands in front of.
pub fn Mark.deeper(self) -> Difference? {
  (first, lasting) = (try @first, try @lasting)

  // A missing line has no one place in the student's text, so it's known by the expected line.
  is_same = if first.problem is :missing(_) {
    first.expected == lasting.expected
  } else {
    first.actual == lasting.actual
  }

  if is_same { none } else { lasting }
}

pub fn mark_class(work: Exercise) -> List<Mark> {
  // Every student is marked by the exercise's allowances, whoever else is in the class.
  claim result.size == work.students.size
  claim every i in 0..result.size {
    result[i].name == work.students[i].name
      and result[i].outcome.is_pass == deserves_pass(work, work.students[i])
  }

  places = work.places()
  expected = lines.read(work.expected, places)
  work.students.map(student => match student.output {
    some(output) if not work.expected.is_empty() =>
      mark(student.name, expected, lines.read(output, places), work.allowed)
    else => Mark { name: student.name }
  })
}

spec fn deserves_pass(work: Exercise, student: Student) -> Bool {
  not work.expected.is_empty()
    and student.output is some(output)
    and matches(
      lines.read(work.expected, work.places()),
      lines.read(output, work.places()),
      work.allowed,
    )
}

fn mark(name: Str, expected: [Line], actual: [Line], allowed: Allowances) -> Mark {
  claim result.name == name and result.outcome.is_pass == matches(expected, actual, allowed)

  remedies = search.remedies(expected, actual)
  first = first_difference(expected, actual, allowed)
  if first is none {
    excused = first_difference(expected, actual, strict)
    return Mark {
      name,
      outcome: if excused is none { :exact } else { :accepted },
      remedies,
      excused,
    }
  }

  if not remedies.is_empty() { return Mark { name, outcome: :near, remedies, first } }
  Mark { name, outcome: :wrong, first, lasting: real_mistake(expected, actual, allowed) }
}

// Lines are compared in order if they can be. Otherwise one wrong "yes" among many would be blamed
// on the last of them.
fn real_mistake(expected: [Line], actual: [Line], allowed: Allowances) -> Difference? {
  if not allowed.has(:line_order) {
    in_order = try first_difference(expected, actual, lenient.minus(:line_order))
    if in_order.problem is not :misplaced(_) { return in_order }
  }

  first_difference(expected, actual, lenient)
}

// How many students' results would change if this one allowance were switched.
pub fn swing(marks: [Mark], allowed: Allowances, allowance: Allowance) -> Int {
  marks.count(
    one => suffices(allowed.plus(allowance), one.remedies)
      and not suffices(allowed.minus(allowance), one.remedies)
  )
}

// How many students have this allowance among their fewest.
pub fn demand(marks: [Mark], allowed: Allowances, allowance: Allowance) -> Int {
  marks.count(one => search.fewest(one.remedies, allowed) is some(best) and best.has(allowance))
}
