// Names the open exercise, and moves between exercises.
import icons { Icon }
import widgets/dialog
import widgets/menus
import ../desk
import ../keeping
import ../rules/exercise { Exercise, Student }

fn title_of(work: Exercise) -> Text {
  if work.title.is_blank() { "Untitled exercise" } else { work.title }
}

fn start(class: List<Student>) {
  desk.add_exercise(class)
  Window.focus("exercise-title")
}

action delete_exercise() {
  skip if running

  id = desk.work.id
  question = "Delete “{title_of(desk.work)}”?"
  detail = "Its tests and all its students' outputs will be lost."
  if await dialog.confirm(question, detail, accept: "Delete", is_destructive: true) {
    desk.remove_exercise(id)
  }
}

pub view ExerciseBar() {
  <div class="row exercise-bar">
    <input
      id="exercise-title"
      key={desk.work.id}
      aria-label="Exercise title"
      placeholder="Exercise title"
      dir="auto"
      value={desk.work.title}
      on.input={desk.set_title(value)}
    />
    <menus.Menu>
      view label() { "Exercises" <Icon name={icons.chevron_down}/> }
      for work in keeping.exercises {
        <menus.RadioItem checked={work.id == desk.work.id} on.click={desk.open(work.id)}>
          {title_of(work)}
        </menus.RadioItem>
      }
      <hr/>
      <menus.MenuItem on.click={start(copy desk.work.students)}>
        "New exercise for the same students"
      </menus.MenuItem>
      <menus.MenuItem on.click={delete_exercise()}>"Delete this exercise"</menus.MenuItem>
    </menus.Menu>
    <button on.click={if event.click_count <= 1 { start([]) }}>
      <Icon name={icons.plus}/>"New exercise"
    </button>
  </div>
}
