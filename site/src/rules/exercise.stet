// An exercise has one expected output and one set of allowances. A student has no allowances of
// their own, so there's no way to treat one differently from the rest.
import json { Json }
import unicode
import ./allowances { Allowances, strict }
import ./characters { is_hidden }
import ./length { fits }
import ./lines

pub const max_places = 10

pub type Places = Int where 0 <= it <= max_places

// `output` is none until it has been pasted, and empty if the program printed nothing.
pub data Student { key name: Text, output: Text? = none }
pub Student is Json

pub data Exercise {
  key id: Int = 0,
  title: Text = "",
  expected: Text = "",
  allowed: Allowances = strict,
  // If this is none, rounding follows the expected output.
  chosen_places: Places? = none,
  students: List<Student> = [],
}

pub Exercise is Json

pub fn Exercise.places(self) -> Size { @chosen_places else @expected_places() else max_places }

// This is none if every expected number is whole, since a 7 doesn't say that 7.4 is near enough.
pub fn Exercise.expected_places(self) -> Size? {
  most = lines.most_places(@expected)
  if most == 0 { none } else { most }
}

pub fn Exercise.position_of(self, name: Str) -> Int? {
  @students.find_where(student => student.name == name)
}

pub fn Exercise.student(self, name: Str) -> Student? { @students[try @position_of(name)] }

// Names count as the same if they differ only in case, hidden marks or the spaces around them.
fn name_key(name: Str) -> Text {
  unicode.name_key(Text.from_chars(name.char_list().filter(c => not is_hidden(c))))
}

pub fn Exercise.namesakes(self, name: Str) -> List<Student> {
  wanted = name_key(name)
  @students.filter(student => name_key(student.name) == wanted)
}

// Feedback finds a student's output by their name, so no two may share one.
pub spec fn are_distinct(class: [Student]) -> Bool {
  every later in 0..class.size {
    every earlier in 0..later { name_key(class[earlier].name) != name_key(class[later].name) }
  }
}

// Stores a student in place of `former`, if that one is still there unchanged, or else at the end
// of the class. Returns false, and changes nothing, if anyone else has the name or the output is
// too long.
pub fn Exercise.put(edit self, take student: Student, former: Student? = none) -> Bool {
  // No output is lost but the very one that the mentor chose to replace.
  claim every other in old @students { other == former or @students.has(other) }

  // No output that's over the limit gets in, even as a second copy of one that's already there.
  claim every output: Text {
    fits(output)
      or @students.count(one => one.output == output)
        <= (old @students).count(one => one.output == output)
  }

  claim result
    == not ((old self).is_taken(old student.name, former)
      or (old self).is_too_long(old student.output, former))
  claim if result { @students.has(old student) }
  claim result or identical(self, old self)
  claim if are_distinct(old @students) { are_distinct(@students) }

  position = @students.find_where(other => other == former)
  if @is_taken(student.name, former) or @is_too_long(student.output, former) { return false }
  if position is some(at) { @students[at] = student } else { @students.push(student) }
  true
}

pub fn Exercise.is_taken(self, name: Str, former: Student?) -> Bool {
  @namesakes(name).any(holder => holder != former)
}

// An output from before there was a limit may stay with its student, even under a new name.
pub fn Exercise.is_too_long(self, output: Text?, former: Student?) -> Bool {
  claim if result { output is some(text) and not fits(text) }

  if former is some(kept) and kept.output == output and @students.has(kept) { return false }
  output is some(text) and not fits(text)
}

pub fn Exercise.remove(edit self, name: Str) { @students.retain(student => student.name != name) }

// Puts back a student who was removed, and returns their name, which gets a number if it's taken.
// Their output isn't new, so it may be of any length.
pub fn Exercise.restore(edit self, student: Student) -> Text {
  claim @students.has(Student { name: result, output: student.output })
  claim every other in old @students { @students.has(other) }
  claim if not (old self).is_taken(student.name, none) { result == student.name }
  claim if are_distinct(old @students) { are_distinct(@students) }

  var name = student.name, number = 1
  while @is_taken(name, none) {
    number += 1
    name = "{student.name} ({number})"
  }

  @students.push(Student { ..student, name })
  name
}

// The next student after this one whose output hasn't been pasted, going round the class.
pub fn Exercise.next_waiting(self, name: Str) -> Student? {
  at = try @position_of(name)
  (@students[at + 1..] + @students[..at]).first_where(student => student.output is none)
}
