// The dialog in which a mentor adds a student, or changes their name or output.
import router
import widgets/dialog
import ../desk
import ../rules/exercise { Student }
import ../rules/length
import ./output_field { OutputField }

var is_open = false

// The student as they were when the form opened, or none for a new one.
var original: Student? = none
var name = ""
var output = ""
var printed_nothing = false

live pasted: Text? = if @output.is_empty() and not @printed_nothing { none } else { some(@output) }

live has_changes =
  @is_open and (@name != (@original?.name else "") or @pasted != @original?.output(0))

live is_outdated = @original is some(student) and not desk.work.students.has(student)
live is_taken = desk.work.is_taken(@name, @original)
live is_too_long = desk.work.is_too_long(0, @output, @original)
live can_save = not @name.is_blank() and not @is_taken and not @is_too_long

// Another tab may delete the exercise, and the form mustn't then save into a different one.
task close_with_exercise {
  restart on desk.work.id

  @is_open = false
}

task ask_before_leaving {
  run while @has_changes

  await router.ask_before_leaving("Leave without saving this student?")
}

action dismiss() {
  skip if running

  if not @has_changes
      or await dialog.confirm(
        "Discard your changes?",
        accept: "Discard",
        decline: "Keep editing",
        is_destructive: true,
      ) {
    @is_open = false
  }
}

pub fn add() { open(none) }

pub fn change(student_name: Str) { open(desk.work.student(student_name) else return) }

fn open(student: Student?) {
  @is_open = true
  @original = student
  @name = student?.name else ""
  @output = student?.output(0) else ""
  @printed_nothing = student?.output(0) == ""
  Window.focus(if student is none { "student-name" } else { "student-output" })
}

fn save(goes_on: Bool) {
  if not @can_save { return }
  student = Student(@name.trim(), @pasted)
  if not desk.save_student(student, @original) { return }
  if goes_on { open(desk.work.next_waiting(student.name)) } else { @is_open = false }
}

pub view StudentForm() {
  if not @is_open { return }

  // A stray click outside mustn't throw away what has been pasted.
  <dialog.AlertDialog class="student-form" aria-labelledby="form-title" on.close={dismiss()}>
    <h2 id="form-title">
      if @original is some(student) { "Output from {student.name}" } else { "Add a student" }
    </h2>
    <form on.submit={save(false)}>
      <Fields/>
      <footer>
        <button type="button" class="ghost" on.click={@is_open = false}>"Cancel"</button>
        <button type="button" disabled={not @can_save} on.click={save(true)}>
          "Save and next"
        </button>
        <button class="primary" disabled={not @can_save}>"Save"</button>
      </footer>
    </form>
  </dialog.AlertDialog>
}

view Fields() {
  <label>"Name" <input id="student-name" dir="auto" autocomplete="off" value={edit @name}/></label>
  if @is_taken and @is_outdated {
    <p class="danger" role="alert">
      "Another tab has changed this student. Cancel to see that, or save this under another name."
    </p>
  } else if @is_taken {
    <p class="danger" role="alert">"Another student has that name."</p>
  }
  <div>
    <label for="student-output">"What their program printed"</label>
    <OutputField id="student-output" placeholder="Paste it just as it is" value={edit @output}/>
  </div>
  if @is_too_long {
    <p class="danger" role="alert">"This is too long to save. {length.advice}"</p>
  }
  if @output.is_empty() {
    <label>
      <input type="checkbox" checked={edit @printed_nothing}/>
      "It printed nothing, so mark it as it is"
    </label>
  }
}
