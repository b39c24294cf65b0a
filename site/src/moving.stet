// The move out of the old format, in which all the exercises were saved together as one workbook.
//
// They move to entries of their own as the page opens. If there's no room for that, each one stays
// until it's first changed. An entry always outranks the workbook's copy. With nothing saved, the
// workbook holds the example class, which also stays there until it's first changed.
import json
import storage
import ./entries
import ./rules/exercise { Exercise }
import ./rules/sample
import ./rules/shelf { Shelf }
import ./rules/workbook { Workbook }

const workbook_key = "workbook"

// An exercise takes at most this many more characters as an entry than in the workbook.
const entry_overhead = 64

// `on.outside_change` may try saving again, but mustn't read again, since an exercise that another
// tab is moving may not have its entry yet.
pub helper old_format(on.outside_change) {
  live book = storage.slot(
    workbook_key,
    Workbook { exercises: [sample.example] },
    shows_notice: false,
    on.outside_change: on.outside_change(),
  )

  pub live unmoved = @book.value.exercises
  pub live last_opened = @book.value.last_opened
  pub live is_unreadable = @book.is_unreadable

  pub fn read_again() { @book.read_again() }

  // This is for when the page opens, before any marking has put this tab behind the others. It
  // returns the shelf to start from.
  pub fn move_out() -> Shelf {
    texts = entries.read_all()
    leaving = @book.found?.without(texts.keys()).exercises else []
    if leaving.is_empty() or not cut_down(Workbook { ..@book.value, exercises: [] }, leaving) {
      return Shelf().refreshed(@unmoved, texts)
    }

    failed = leaving.filter(work => not entries.write(work.id, json.encode(entries.stamped(work))))
    var shelf = Shelf().refreshed([], entries.read_all())
    for work in failed { shelf.put(work.id, work) }
    shelf
  }

  // Runs an exercise's `save`, and takes the workbook's copy of it out of the way. That's done
  // afterward, unless there's no room for both. `entered` has the ids that have entries already.
  pub fn make_way(id: Int, work: Exercise?, entered: List<Int>, save: fn() -> Bool) -> Bool {
    moved = entered + [id]
    if not save() and not (make_room(work, moved) and save()) { return false }

    // A busy tab may write an older workbook over this one. That only brings back copies of
    // exercises that have entries, and those are never read.
    rest = @book.value.without(moved)
    if rest != @book.value or @is_unreadable { @book.set(rest) }
    true
  }

  fn make_room(work: Exercise?, moved: [Int]) -> Bool {
    rest = @book.value.without(moved)
    if rest == @book.value or @is_unreadable { return false }
    cut_down(rest, if work is some(leaving) { [leaving] } else { [] })
  }
}

// Leaves just `rest` in the workbook, but only if there will then be room for the entries of those
// that are leaving. To find that out, they're first saved in it, with spaces for the overhead.
fn cut_down(rest: Workbook, leaving: [Exercise]) -> Bool {
  trial = json.encode(Workbook { ..rest, exercises: rest.exercises + leaving })
  Storage.set(:local, workbook_key, trial + " ".repeat(entry_overhead * max(leaving.size, 1)))
    and Storage.set(:local, workbook_key, json.encode(rest))
}
