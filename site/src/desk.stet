// The page's state: the exercise that's open, and its marks.
import storage
import widgets/toasts
import ./feedback/phrases { Language }
import ./keeping
import ./rules/allowances { Allowance }
import ./rules/decimal_places { Places }
import ./rules/exercise { Exercise, Input, Student, Submission, Test }
import ./rules/length { Refusal, fits }
import ./rules/marking { Mark }
import ./rules/prompts
import ./rules/sheets { Sheet }
import ./rules/standing { Standing }

// Each tab has its own open exercise, so that another tab can't switch it under the mentor's hands.
var open_id = keeping.last_opened

// This is the newest exercise if that one has been deleted.
pub live work = keeping.exercises[
  keeping.exercises.find_where(one => one.id == @open_id) else keeping.exercises.size - 1
]

// If the open exercise is deleted, the tab stays on the one that takes its place.
task stay_on_exercise {
  restart on @work.id

  @open_id = @work.id
}

// The test whose expected output is showing.
var shown_id: Int? = none
pub live shown_test = @work.tests[@work.tests.find_where(test => test.id == @shown_id) else 0]

pub fn show_test(test_id: Int) { @shown_id = test_id }

// Keeping the last marks saves marking every test again at each letter that's typed in one.
var last_sheets = List<Sheet>()
live fresh_sheets = standing.sheets_for(@work, @last_sheets)
pub live standings = standing.mark_class(@work, @fresh_sheets)

task keep_sheets {
  restart on @fresh_sheets

  @last_sheets = @fresh_sheets
}

var chosen_name = ""
pub live chosen = @standings.get(@standings.find_where(one => one.name == @chosen_name) else 0)

// The test that the mentor asked to see for a student, in place of their foremost one.
var looked_at: (Text, Int)? = none

pub fn mark_to_show(student: Standing) -> Mark? {
  for mark in student.marks {
    if @looked_at == (student.name, mark.test_id) { return mark }
  }

  student.foremost()
}

pub fn choose(name: Str) {
  @chosen_name = name
  @looked_at = none
}

pub fn look_at(name: Str, test_id: Int) { @looked_at = (name, test_id) }

live saved_language = storage.slot("feedback-language", Language.english)
pub live language = @saved_language.value

pub fn set_language(chosen_language: Language) { @saved_language.set(chosen_language) }

pub fn open(id: Int) {
  @open_id = id
  @shown_id = none
  choose("")
  keeping.note_opened(id)
}

pub fn add_exercise(class: [Student]) { open(keeping.add(class)) }

pub fn remove_exercise(id: Int) {
  keeping.remove(id)
  open(@work.id)
}

// Code that has waited names its exercise instead, since another may have been opened meanwhile.
fn change(make_change: fn(edit Exercise)) { _ = keeping.change(@work.id, make_change) }

pub fn set_title(title: Text) { change(it => it.title = copy title) }

pub fn add_test() {
  if keeping.change(@work.id, it => it.add_test()) is some(some(id)) { @shown_id = id }
}

// Returns false if another tab has left it as the only test.
pub fn remove_test(exercise_id: Int, test_id: Int) -> Bool {
  keeping.change(exercise_id, it => it.remove_test(test_id)) != false
}

// This and the next two are for fields. Each saves nothing if the text is over its limit, and
// returns why. An expected output that was saved before there was a limit may stay as it is.
pub fn set_expected(test_id: Int, expected: Str) -> Refusal? {
  if not fits(expected) {
    return if expected == @work.test(test_id)?.expected { none } else { :too_long }
  }

  change(it => it.set_test(Test { ..(it.test(test_id) else return), expected }))
  none
}

pub fn set_input(test_id: Int, text: Str) -> Refusal? {
  input = Input.of(text) else return :too_long
  change(it => it.set_test(Test { ..(it.test(test_id) else return), input }))
  none
}

pub fn set_prompts(typed: Str) -> Refusal? {
  listed = prompts.parse(typed) catch refusal { return refusal }
  change(it => it.prompts = copy listed)
  none
}

pub fn set_places(places: Places?) { change(it => it.chosen_places = places) }

pub fn set_allowed(allowance: Allowance, is_allowed: Bool) {
  change(
    it => it.allowed = if is_allowed {
      it.allowed.plus(allowance)
    } else {
      it.allowed.minus(allowance)
    }
  )
}

// Returns false if `put` refuses the student, or another tab has just deleted the exercise.
pub fn save_student(student: Student, former: Student?) -> Bool {
  choose(student.name)
  keeping.change(@work.id, it => it.put(student, former)) else false
}

pub action remove_student(name: Text) {
  overlap if running

  id = @work.id
  student = @work.student(name) else return
  change(it => it.remove(name))
  if not await toasts.show_with_button("Removed {name}", "Undo") { return }
  if keeping.change(id, it => it.restore(student)) is some(restored) and restored != name {
    toasts.show("Another student is now called {name}, so this one is back as {restored}.")
  }
}

// Replaces only outputs that are still as they were in `seen`, and returns those that it left out.
pub fn save_outputs(seen: Exercise, batch: [Submission]) -> List<Submission> {
  keeping.change(seen.id, it => {
    var left_out = List<Submission>()
    for given in batch {
      if not it.submit(given, seen.earlier(given)) { left_out.push(given) }
    }

    left_out
  }) else copy batch
}
