// All of a mentor's exercises, as they're saved in the browser.
import json { Json }
import ./exercise { Exercise, Student }

pub type Exercises = List<Exercise> where it.size > 0

// An id is never used again, so a late change can't land in the wrong exercise.
pub data Workbook { exercises: Exercises, last_opened: Int = 0, next_id: Int = 1 }
pub Workbook is Json { is_saved = true }

// Returns the newest exercise if this one has been deleted.
pub fn Workbook.open(self, id: Int) -> Exercise {
  @exercises[@exercises.find_where(work => work.id == id) else @exercises.size - 1]
}

// Starts an exercise for these students, with none of their earlier output.
pub fn Workbook.add(edit self, class: [Student]) {
  students = class.map(student => Student { name: student.name })
  @exercises.push(Exercise { id: @next_id, students })
  @last_opened = @next_id
  @next_id += 1
}

// Removing the only exercise leaves a blank one.
pub fn Workbook.remove(edit self, id: Int) {
  at = @exercises.find_where(work => work.id == id) else return
  if @exercises.size == 1 { @add([]) }
  _ = @exercises.remove(at)
}

// Returns none if the exercise has been deleted.
pub fn Workbook.change<R: Owned>(edit self, id: Int, make_change: fn(edit Exercise) -> R) -> R? {
  at = try @exercises.find_where(work => work.id == id)
  make_change(edit @exercises[at])
}
