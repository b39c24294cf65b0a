// The exercises that have no key of their own in the browser's storage. All of them were once saved
// like this. The example class is here until it's first changed.
import json { Json }
import ./exercise { Exercise }

pub data Workbook { exercises: List<Exercise>, last_opened: Int = 0, next_id: Int = 1 }
pub Workbook is Json { is_saved = true }

pub fn Workbook.without(self, ids: [Int]) -> Workbook {
  claim every work in @exercises { result.exercises.has(work) == not ids.has(work.id) }

  Workbook { ..self, exercises: @exercises.filter(work => not ids.has(work.id)) }
}
