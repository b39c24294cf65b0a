// How an exercise is saved, and how one that was saved before there were tests is read. It had just
// one expected output, which becomes its only test.
part of exercise

const only_test_id = 0

pub Exercise is Json {
  version = 2
  fn upgrade(take old: ExerciseV1) -> Exercise {
    Exercise {
      id: old.id,
      title: old.title,
      tests: [Test { id: only_test_id, expected: old.expected }],
      allowed: old.allowed,
      chosen_places: old.chosen_places,
      students: old.students,
    }
  }
}

pub Test is Json

pub Student is Json {
  version = 2
  fn upgrade(take old: StudentV1) -> Student {
    var student = Student { name: old.name }
    if old.output is some(text) { student.outputs[only_test_id] = text }
    student
  }
}

data ExerciseV1 {
  key id: Int = 0,
  title: Text = "",
  expected: Text = "",
  allowed: Allowances = strict,
  chosen_places: Places? = none,
  students: List<Student> = [],
}

pub ExerciseV1 is Json

data StudentV1 { key name: Text, output: Text? = none }
pub StudentV1 is Json
