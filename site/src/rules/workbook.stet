// The old format, in which all the exercises were saved under one key. Only moving.stet uses it.
import json { Json }
import ./exercise { Exercise }

pub data Workbook { exercises: List<Exercise>, last_opened: Int = 0, next_id: Int = 1 }
pub Workbook is Json { is_saved = true }

pub fn Workbook.without(self, ids: [Int]) -> Workbook {
  claim every work in @exercises { result.exercises.has(work) == not ids.has(work.id) }

  Workbook { ..self, exercises: @exercises.filter(work => not ids.has(work.id)) }
}
