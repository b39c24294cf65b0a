// An exercise's class: the students' names, and their outputs.
part of exercise

// Each output is kept under its test's id. It's absent until it has been pasted, and empty if the
// program printed nothing.
pub data Student { key name: Text, outputs: Map<Int, Text> = Map() }

pub fn Student.output(self, test_id: Int) -> Text? { @outputs.get(test_id) }

// One student's output for one test, on its way in.
pub data Submission { name: Text, test_id: Int, output: Text }

pub fn Exercise.position_of(self, name: Str) -> Int? {
  @students.find_where(student => student.name == name)
}

pub fn Exercise.student(self, name: Str) -> Student? { @students[try @position_of(name)] }

// Names count as the same if they differ only in case, hidden marks or the spaces around them.
fn name_key(name: Str) -> Text {
  unicode.name_key(Text.from_chars(name.char_list().filter(c => not is_hidden(c))))
}

pub fn Exercise.namesakes(self, name: Str) -> List<Student> {
  wanted = name_key(name)
  @students.filter(student => name_key(student.name) == wanted)
}

// Feedback finds a student's output by their name, so no two may share one.
pub spec fn are_distinct(class: [Student]) -> Bool {
  every later in 0..class.size {
    every earlier in 0..later { name_key(class[earlier].name) != name_key(class[later].name) }
  }
}

// Stores a student in place of `former`, if that one is still there unchanged, or else at the end
// of the class. Returns false, and changes nothing, if anyone else has the name or an output is
// too long or is for a test that has been removed.
pub fn Exercise.put(edit self, take student: Student, former: Student? = none) -> Bool {
  // No output is lost but the very one that the mentor chose to replace.
  claim every other in old @students { other == former or @students.has(other) }

  // No output that's over the limit gets in, even as a second copy of one that's already there.
  claim every test_id: Int {
    every output: Text {
      fits(output)
        or @students.count(one => one.output(test_id) == output)
          <= (old @students).count(one => one.output(test_id) == output)
    }
  }

  claim result == (old self).accepts(old student, former)
  claim identical(self, Exercise { ..old self, students: @students })
  claim if result { @students.has(old student) }
  claim result or identical(self, old self)
  claim if are_distinct(old @students) { are_distinct(@students) }

  position = @students.find_where(other => other == former)
  if not @accepts(student, former) { return false }
  prove every test_id: Int {
    if student.output(test_id) is some(output) and not fits(output) {
      position is some(at) and @students[at].output(test_id) == output
    }
  }

  if position is some(at) { @students[at] = student } else { @students.push(student) }
  true
}

pub fn Exercise.accepts(self, student: Student, former: Student?) -> Bool {
  claim result
    == (not @is_taken(student.name, former) and every test_id: Int {
      if student.output(test_id) is some(output) {
        @has_test(test_id) and not @is_too_long(test_id, output, former)
      }
    })

  not @is_taken(student.name, former)
    and student.outputs.all(
      (test_id, output) => @has_test(test_id) and not @is_too_long(test_id, output, former)
    )
}

pub fn Exercise.is_taken(self, name: Str, former: Student?) -> Bool {
  @namesakes(name).any(holder => holder != former)
}

// An output from before there was a limit may stay with its student, even under a new name.
pub fn Exercise.is_too_long(self, test_id: Int, output: Str, former: Student?) -> Bool {
  claim if result { not fits(output) }

  if former is some(kept) and kept.output(test_id) == output and @students.has(kept) {
    return false
  }

  not fits(output)
}

pub fn Submission.is_rival_of(self, other: Submission) -> Bool {
  @test_id == other.test_id and name_key(@name) == name_key(other.name)
}

// The output that a submission would replace.
pub fn Exercise.earlier(self, given: Submission) -> Text? {
  @namesakes(given.name).first()?.output(given.test_id)
}

// Stores one output, and keeps the student's others and the spelling of their name. Returns false,
// and changes nothing, if that would replace any output but `seen`, or if `put` refuses it.
pub fn Exercise.submit(edit self, given: Submission, seen: Text? = none) -> Bool {
  claim result or identical(self, old self)
  claim if result {
    any one in @students { one.output(given.test_id) == given.output }
  }

  claim if result {
    (old self).earlier(given) is none or (old self).earlier(given) == seen
  }

  // Everyone keeps their outputs for the other tests.
  claim every other in old @students {
    any now in @students {
      now.name == other.name
        and every id: Int { id == given.test_id or now.output(id) == other.output(id) }
    }
  }

  if @earlier(given) is some(output) and output != seen { return false }
  former = copy @namesakes(given.name).first()
  var student = former else Student { name: given.name }
  student.outputs[given.test_id] = given.output
  @put(student, former)
}

pub fn Exercise.remove(edit self, name: Str) { @students.retain(student => student.name != name) }

// Puts back a student who was removed, and returns their name, which gets a number if it's taken.
// They keep their outputs for the tests that remain. Those aren't new, so may be of any length.
pub fn Exercise.restore(edit self, student: Student) -> Text {
  claim any back in @students {
    is_trimmed(back, Student { ..student, name: result }, @tests)
  }

  claim every other in old @students { @students.has(other) }
  claim if not (old self).is_taken(student.name, none) { result == student.name }
  claim if are_distinct(old @students) { are_distinct(@students) }

  var name = student.name, number = 1
  while @is_taken(name, none) {
    number += 1
    name = "{student.name} ({number})"
  }

  @students.push(@trimmed(Student { ..student, name }))
  name
}

// The first test that still needs this student's output. Until some test counts, any test does.
pub fn Exercise.first_lacking(self, student: Student) -> Test? {
  any_counts = @tests.any(test => test.counts())
  @tests.first_where(test => (test.counts() or not any_counts) and student.output(test.id) is none)
}

// The next student after this one who lacks an output, going round the class.
pub fn Exercise.next_waiting(self, name: Str) -> Student? {
  at = try @position_of(name)
  (@students[at + 1..] + @students[..at]).first_where(
    student => @first_lacking(student) is not none
  )
}
