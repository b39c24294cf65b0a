// An exercise's tests, and adding, changing and removing them.
part of exercise

pub const max_tests = 10
pub const max_input = 1000

// What a program was run with, for people to read. It's empty if there's none.
pub type Input = Text where it.char_count() <= max_input

// A test keeps its id when it's renumbered, and an id is never used again in its exercise.
pub data Test { key id: Int = 0, input: Input = "", expected: Text = "" }

pub type Tests = List<Test> where 1 <= it.size <= max_tests

pub fn Test.counts(self) -> Bool { not @expected.is_empty() }

pub fn Exercise.counted(self) -> List<Test> { @tests.filter(test => test.counts()) }

pub fn Exercise.has_several_tests(self) -> Bool { @tests.size > 1 }

pub fn Exercise.test(self, test_id: Int) -> Test? { @tests.first_where(test => test.id == test_id) }

pub fn Exercise.has_test(self, test_id: Int) -> Bool { @tests.any(test => test.id == test_id) }

// Returns none for a test that has been removed.
pub fn Exercise.number_of(self, test_id: Int) -> Int? {
  (try @tests.find_where(test => test.id == test_id)) + 1
}

// Returns the new test's id, or none if there's no room for it.
pub fn Exercise.add_test(edit self) -> Int? {
  claim (result is none) == ((old @tests).size == max_tests)
  claim result is not none or identical(self, old self)
  claim if result is some(id) {
    id == old @next_test_id
      and @tests == old @tests + [Test { id }]
      and identical(self, Exercise { ..old self, tests: @tests, next_test_id: id + 1 })
  }

  if @tests.size == max_tests { return none }
  id = @next_test_id
  @next_test_id += 1
  @tests.push(Test { id })
  id
}

// Drops a test and its outputs. Returns false, and changes nothing, if it's the only one.
pub fn Exercise.remove_test(edit self, test_id: Int) -> Bool {
  claim result == (old @tests).any(test => test.id != test_id)
  claim result or identical(self, old self)
  claim if result { @tests == (old @tests).filter(test => test.id != test_id) }
  claim identical(self, Exercise { ..old self, tests: @tests, students: @students })
  claim @students.size == (old @students).size
  claim if result {
    every at, student in @students { is_trimmed(student, (old @students)[at], @tests) }
  }

  @tests = Tests.of(@tests.filter(test => test.id != test_id)) else return false
  @students = @students.map(student => @trimmed(student))
  true
}

// The student without their outputs for any tests that have been removed.
pub fn Exercise.trimmed(self, student: Student) -> Student {
  claim is_trimmed(result, student, @tests)

  var kept = copy student
  kept.outputs.retain((test_id, _) => @has_test(test_id))
  kept
}

pub spec fn is_trimmed(kept: Student, student: Student, tests: [Test]) -> Bool {
  kept.name == student.name and every id: Int {
    kept.output(id) == if tests.any(test => test.id == id) { student.output(id) } else { none }
  }
}

// Stores a test in place of the one that has its id, unless that has been removed.
pub fn Exercise.set_test(edit self, changed: Test) {
  claim @tests == (old @tests).map(test => if test.id == changed.id { changed } else { test })
  claim identical(self, Exercise { ..old self, tests: @tests })

  at = @tests.find_where(test => test.id == changed.id) else return
  @tests[at] = changed
}
