// The page's state: the exercise that's open, and its marks.
import widgets/toasts
import ./feedback/phrases { Language }
import ./rules/allowances { Allowance }
import ./rules/exercise { Exercise, Places, Student }
import ./rules/marking
import ./rules/sample

pub var work = sample.example
pub live marks = marking.mark_class(@work)

var chosen_name = ""
pub live chosen = @marks.get(@marks.find_where(mark => mark.name == @chosen_name) else 0)

pub fn choose(name: Str) { @chosen_name = name }

pub var language = Language.english

pub fn set_language(chosen_language: Language) { @language = chosen_language }

fn change(make_change: fn(edit Exercise)) { make_change(edit @work) }

pub fn set_expected(expected: Text) { change(it => it.expected = copy expected) }

pub fn set_places(places: Places?) { change(it => it.chosen_places = places) }

pub fn set_allowed(allowance: Allowance, is_allowed: Bool) {
  change(
    it => it.allowed = if is_allowed {
      it.allowed.plus(allowance)
    } else {
      it.allowed.minus(allowance)
    }
  )
}

pub fn save_student(student: Student, former: Str) {
  change(it => _ = it.put(student, former))
  @chosen_name = student.name
}

pub action remove_student(name: Text) {
  overlap if running

  student = @work.student(name) else return
  change(it => it.remove(name))
  if await toasts.show_with_button("Removed {name}", "Undo") { change(it => _ = it.put(student)) }
}
