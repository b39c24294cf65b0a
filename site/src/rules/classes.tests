// Exercises with several tests, for the tests of the rules and of the page.
import ./exercise { Exercise, Student, Test }
import ./prompts { Prompts }

// No test's id is its number or its position, so that a test can tell if they're confused.
pub fn id_at(position: Int) -> Int { 10 * position + 20 }

pub fn student_with(name: Str, outputs: [Text?]) -> Student {
  var student = Student { name }
  for at, output in outputs {
    if output is some(text) { student.outputs[id_at(at)] = text }
  }

  student
}

pub fn exercise_with(expected: [Text], students: List<Student>) -> Exercise {
  tests = List.filled_by(expected.size, at => Test { id: id_at(at), expected: expected[at] })
  Exercise { tests, next_test_id: id_at(expected.size), students }
}

// One test, and one student's output for it.
pub fn one_output(expected: Text, output: Text?, name: Str = "Lina") -> Exercise {
  exercise_with([expected], [student_with(name, [output])])
}

pub fn means() -> Exercise {
  var work = exercise_with(
    ["Mean: 2.5", "Mean: 1.33", "Mean: 4"],
    [
      student_with("Amal", ["Mean: 2.5", "Mean: 1.33", "Mean: 4"]),
      student_with("Bashir", ["mean: 2.5", "Mean: 1.3333", "Mean: 4.0"]),
      student_with("Dalia", ["Mean: 2.5", "Mean: 1.0", "Mean: 4.0"]),
      student_with("Hamza", ["Mean: 2.5", "Mean: 1.33", none]),
      student_with("Idris", []),
    ],
  )
  (work.tests[0].input, work.tests[1].input, work.tests[2].input) = ("2 3", "1 1 2", "4 4")
  work
}

pub const usual_prompts: Prompts = ["Enter a: ", "Enter b: ", "Press Enter to exit"]

pub fn prompted(expected: [Text], students: List<Student>) -> Exercise {
  Exercise { ..exercise_with(expected, students), prompts: usual_prompts }
}
