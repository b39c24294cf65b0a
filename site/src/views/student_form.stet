// The dialog in which a mentor adds a student, or changes their name or output.
import widgets/dialog
import ../desk
import ../rules/exercise { Student }
import ./output_field { OutputField }

// The student as they were when the form opened. A new one has no name yet.
var original: Student? = none
var name = ""
var output = ""
var printed_nothing = false

live former: Text = @original?.name else ""
live is_taken = desk.work.is_taken(@name, @former)
live can_save = not @name.is_blank() and not @is_taken

// Another tab may delete the exercise, and the form mustn't then save into a different one.
task close_with_exercise {
  restart on desk.work.id

  @original = none
}

pub fn add() { open(Student { name: "" }) }

pub fn change(student_name: Str) { open(desk.work.student(student_name) else return) }

fn open(student: Student) {
  @original = student
  @name = student.name
  @output = student.output else ""
  @printed_nothing = student.output == ""
  Window.focus(if student.name.is_empty() { "student-name" } else { "student-output" })
}

fn save(goes_on: Bool) {
  if not @can_save { return }
  pasted = if @output.is_empty() and not @printed_nothing { none } else { some(@output) }
  desk.save_student(Student { name: @name.trim(), output: pasted }, @former)
  if goes_on {
    open(desk.work.next_waiting(@name) else Student { name: "" })
  } else {
    @original = none
  }
}

pub view StudentForm() {
  if @original is none { return }

  // A stray click outside mustn't throw away what has been pasted.
  <dialog.AlertDialog class="student-form" aria-labelledby="form-title" on.close={@original = none}>
    <h2 id="form-title">
      if @former.is_empty() { "Add a student" } else { "Output from {@former}" }
    </h2>
    <form on.submit={save(false)}>
      <Fields/>
      <footer>
        <button type="button" class="ghost" on.click={@original = none}>"Cancel"</button>
        <button type="button" disabled={not @can_save} on.click={save(true)}>
          "Save and next"
        </button>
        <button class="primary" disabled={not @can_save}>"Save"</button>
      </footer>
    </form>
  </dialog.AlertDialog>
}

view Fields() {
  <label>"Name" <input id="student-name" dir="auto" autocomplete="off" value={edit @name}/></label>
  if @is_taken {
    <p class="danger" role="alert">"Another student has that name."</p>
  }
  <div>
    <label for="student-output">"What their program printed"</label>
    <OutputField id="student-output" placeholder="Paste it just as it is" value={edit @output}/>
  </div>
  if @output.is_empty() {
    <label>
      <input type="checkbox" checked={edit @printed_nothing}/>
      "It printed nothing, so mark it as it is"
    </label>
  }
}
