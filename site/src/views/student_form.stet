// The dialog in which a mentor adds a student, or changes their name or outputs.
import router
import widgets/dialog
import ../desk
import ../rules/exercise { Student }
import ../rules/length
import ./output_field { OutputField }
import ./test_input { TestInput }

// What's in the form for one test.
data Draft { key test_id: Int, text: Text, printed_nothing: Bool }

fn Draft.new(test_id: Int, output: Text?) -> Draft {
  Draft { test_id, text: output else "", printed_nothing: output == "" }
}

fn Draft.pasted(self) -> Text? {
  if @text.is_empty() and not @printed_nothing { none } else { some(@text) }
}

var is_open = false

// The student as they were when the form opened, or none for a new one.
var original: Student? = none
var name = ""
var drafts = List<Draft>()

// Removing a test in another tab takes its output from the student, which is no clash with this
// form.
live former = @original.map(student => desk.work.trimmed(student))

fn is_changed(draft: Draft) -> Bool { draft.pasted() != @original?.output(draft.test_id) }

fn is_too_long(draft: Draft) -> Bool {
  desk.work.has_test(draft.test_id) and desk.work.is_too_long(draft.test_id, draft.text, @former)
}

// Saving would lose a new output whose test has been removed.
fn is_stranded(draft: Draft) -> Bool {
  not desk.work.has_test(draft.test_id) and draft.pasted() is not none and is_changed(draft)
}

live has_changes = @is_open and (@name != (@original?.name else "") or @drafts.any(is_changed))
live is_outdated = @former is some(student) and not desk.work.students.has(student)
live is_taken = desk.work.is_taken(@name, @former)

live can_save = not @name.is_blank()
  and not @is_taken
  and not @drafts.any(is_too_long)
  and not @drafts.any(is_stranded)

// Another tab may delete the exercise, and the form mustn't then save into a different one.
task close_with_exercise {
  restart on desk.work.id

  @is_open = false
}

task ask_before_leaving {
  run while @has_changes

  await router.ask_before_leaving("Leave without saving this student?")
}

action dismiss() {
  skip if running

  if not @has_changes
      or await dialog.confirm(
        "Discard your changes?",
        accept: "Discard",
        decline: "Keep editing",
        is_destructive: true,
      ) {
    @is_open = false
  }
}

pub fn add() { open(none) }

pub fn change(student_name: Str) { open(desk.work.student(student_name) else return) }

fn open(student: Student?) {
  @is_open = true
  @original = student
  @name = student?.name else ""
  @drafts = desk.work.tests.map(test => Draft(test.id, student?.output(test.id)))
  if student is some(known) {
    Window.focus("student-output-{desk.work.first_lacking(known)?.id else desk.shown_test.id}")
  } else {
    Window.focus("student-name")
  }
}

fn save(goes_on: Bool) {
  if not @can_save { return }
  var student = Student { name: @name.trim() }
  for draft in @drafts {
    if draft.pasted() is some(output) { student.outputs[draft.test_id] = output }
  }

  if not desk.save_student(desk.work.trimmed(student), @former) { return }
  if goes_on { open(desk.work.next_waiting(student.name)) } else { @is_open = false }
}

pub view StudentForm() {
  if not @is_open { return }

  // A stray click outside mustn't throw away what has been pasted.
  <dialog.AlertDialog class="student-form" aria-labelledby="form-title" on.close={dismiss()}>
    <h2 id="form-title">
      if @original is some(student) { "Output from {student.name}" } else { "Add a student" }
    </h2>
    <form on.submit={save(false)}>
      <Fields/>
      <footer>
        <button type="button" class="ghost" on.click={@is_open = false}>"Cancel"</button>
        <button type="button" disabled={not @can_save} on.click={save(true)}>
          "Save and next"
        </button>
        <button class="primary" disabled={not @can_save}>"Save"</button>
      </footer>
    </form>
  </dialog.AlertDialog>
}

view Fields() {
  <label>"Name" <input id="student-name" dir="auto" autocomplete="off" value={edit @name}/></label>
  if @is_taken and @is_outdated {
    <p class="danger" role="alert">
      "Another tab has changed this student. Cancel to see that, or save this under another name."
    </p>
  } else if @is_taken {
    <p class="danger" role="alert">"Another student has that name."</p>
  }
  for at, draft in @drafts {
    <DraftFields draft={edit @drafts[at]} is_alone={@drafts.size == 1}/>
  }
}

view DraftFields(edit draft: Draft, is_alone: Bool) {
  live test_name: Text? = match desk.work.number_of(@draft.test_id) {
    none => some("a removed test")
    some(_) if is_alone and not desk.work.has_several_tests() => none
    some(number) => some("test {number}")
  }

  <div class="draft">
    <label for="student-output-{@draft.test_id}">
      if @test_name is some(test) {
        "What their program printed for {test}"
      } else {
        "What their program printed"
      }
    </label>
    <TestInput input={desk.work.test(@draft.test_id)?.input else ""}/>
    <OutputField
      id="student-output-{@draft.test_id}"
      placeholder="Paste it just as it is"
      value={edit @draft.text}
    />
    if is_too_long(@draft) {
      <p class="danger" role="alert">"This is too long to save. {length.advice}"</p>
    }
    if is_stranded(@draft) {
      <p class="danger" role="alert">
        "Another tab has removed this test, so this output can't be saved. Clear it to save the rest."
      </p>
    }
    if @draft.text.is_empty() {
      <label>
        <input type="checkbox" checked={edit @draft.printed_nothing}/>
        if @test_name is some(test) {
          "It printed nothing for {test}"
        } else {
          "It printed nothing, so mark it as it is"
        }
      </label>
    }
  </div>
}
