// The old format, in which all the exercises were saved under one key. Only moving.stet uses it.
import json { Json }
import ./exercise { Exercise }

pub data Workbook {
  exercises: List<Exercise>,
  last_opened: Int = 0,
  // This is only written back as it was read. If a save dropped it, the slot would keep a spare
  // copy of the whole workbook, which would take up the mentor's room for good.
  unused_counter: Int = 1,
}

pub Workbook is Json {
  is_saved = true
  unused_counter as "next_id"
}

pub fn Workbook.without(self, ids: [Int]) -> Workbook {
  claim every work in @exercises { result.exercises.has(work) == not ids.has(work.id) }

  Workbook { ..self, exercises: @exercises.filter(work => not ids.has(work.id)) }
}
