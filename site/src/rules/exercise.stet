// An exercise has some tests, a class and one set of allowances. Neither a student nor a test has
// allowances of its own, so there's no way to treat one differently from the rest.
import json { Json }
import unicode
import ./allowances { Allowances, strict }
import ./characters { is_hidden }
import ./decimal_places { Places }
import ./length { fits }
import ./prompts { Prompts }

part exercise/test_list, exercise/students, exercise/saved_forms

pub data Exercise {
  key id: Int = 0,
  title: Text = "",
  tests: Tests = [Test {}],
  next_test_id: Int = 1,
  allowed: Allowances = strict,
  // If this is none, rounding follows each test's expected output.
  chosen_places: Places? = none,
  prompts: Prompts = [],
  students: List<Student> = [],
} where are_ids_in_order(tests, next_test_id)

// So no two tests share an id, and a new test can't inherit an old one's outputs.
fn are_ids_in_order(tests: [Test], next_id: Int) -> Bool {
  every later in 0..tests.size {
    tests[later].id < next_id and every earlier in 0..later { tests[earlier].id < tests[later].id }
  }
}
