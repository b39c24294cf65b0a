// Keeps the exercises in the browser. Its storage has no lock, and a busy tab sees it as it was
// some time ago. So each exercise is saved under a key of its own, which no change to another one
// writes.
import json
import storage
import ./rules/exercise { Exercise, Student }
import ./rules/sample
import ./rules/shelf { Entry, Shelf, ids_per_second }
import ./rules/workbook { Workbook }

const prefix = "exercise/"
const workbook_key = "workbook"

// An exercise takes at most this many more characters as an entry than in the workbook.
const entry_overhead = 64

// When this changes, there may be room. It isn't read again then, since an exercise that's leaving
// it may not have its entry yet.
live book = storage.slot(
  workbook_key,
  Workbook { exercises: [sample.example] },
  shows_notice: false,
  on.outside_change: save_waiting(),
)

live other_tabs = storage.watch(prefix, on.outside_change: catch_up())

var known = open_shelf()

pub live exercises = @known.exercises()
pub live is_unsaved = @known.waiting.size > 0 or @known.was_undone
pub live is_unreadable = @book.is_unreadable
pub live has_unreadable_exercise = @known.has_unreadable()

live opened = storage.slot("last-opened", 0, shows_notice: false)
pub live last_opened = @opened.found else @book.value.last_opened

pub fn note_opened(id: Int) { @opened.set(id) }

pub fn add(class: [Student]) -> Int {
  read_again()
  id = @known.add(class, Clock.now().ms() / 1000, Random.below(ids_per_second))
  save_waiting()
  id
}

// Removing the only exercise leaves a blank one.
pub fn remove(id: Int) {
  read_again()
  if @exercises.all(work => work.id == id) { _ = add([]) }
  @known.put(id, none)
  save_waiting()
}

// Returns none if the exercise has been deleted.
pub fn change<R: Owned>(id: Int, make_change: fn(edit Exercise) -> R) -> R? {
  read_again()
  answer = @known.change(id, make_change)
  save_waiting()
  answer
}

// The workbook's exercises get their entries as the page opens, before any marking has put this tab
// behind the others. If there's no room for that, each gets its own when it's first changed.
fn open_shelf() -> Shelf {
  texts = entry_texts()
  leaving = @book.found?.without(texts.keys()).exercises else []
  if leaving.is_empty() or not cut_workbook(Workbook { ..@book.value, exercises: [] }, leaving) {
    return Shelf().refreshed(@book.value.exercises, texts)
  }

  failed = leaving.filter(work => not write(work.id, json.encode(stamped(work))))
  var shelf = Shelf().refreshed([], entry_texts())
  for work in failed { shelf.put(work.id, work) }
  shelf
}

var save_count = 0

// The browser may undo a save just after it's made.
task check_saves {
  run while @save_count > 0
  restart on @save_count

  for _ in 0..2 {
    await sleep(1s)
    catch_up()
  }
}

fn catch_up() {
  read_again()
  save_waiting()
}

fn read_again() {
  @book.read_again()
  @known = @known.refreshed(@book.value.exercises, entry_texts())
}

fn entry_texts() -> Map<Int, Text> {
  var texts = Map<Int, Text>()
  for key in Storage.keys(:local) {
    if key.strip_prefix(prefix)?.to_int() is some(id) and Storage.get(:local, key) is some(text) {
      texts[id] = text
    }
  }

  texts
}

// One save may make room for another that has just failed, so the rest are then tried again.
fn save_waiting() {
  for id, entry in copy @known.waiting {
    if save(id, entry) { return save_waiting() }
  }
}

fn save(id: Int, change: Entry) -> Bool {
  entry = stamped(change.exercise)
  text = json.encode(entry)
  if not write(id, text) and not (make_room(id, entry) and write(id, text)) { return false }
  @known.note_saved(id, entry, text)
  @save_count += 1

  // A busy tab may write an older workbook over this one. That only brings back copies of
  // exercises that have entries, and those are never read.
  rest = @book.value.without(@known.entered())
  if rest != @book.value or @book.is_unreadable { @book.set(rest) }
  true
}

fn stamped(take exercise: Exercise?) -> Entry {
  Entry { exercise, stamp: Random.below(1_000_000_000) }
}

fn write(id: Int, text: Str) -> Bool { Storage.set(:local, "{prefix}{id}", text) }

// This is for an exercise that's still in the workbook, when there's no room for it twice.
fn make_room(id: Int, entry: Entry) -> Bool {
  rest = @book.value.without(@known.entered() + [id])
  if rest == @book.value or @book.is_unreadable { return false }
  cut_workbook(rest, if entry.exercise is some(work) { [work] } else { [] })
}

// Leaves just `rest` in the workbook, but only if there will then be room for the entries of those
// that are leaving. To find that out, they're first saved in it, with spaces for the overhead.
fn cut_workbook(rest: Workbook, leaving: [Exercise]) -> Bool {
  trial = json.encode(Workbook { ..rest, exercises: rest.exercises + leaving })
  Storage.set(:local, workbook_key, trial + " ".repeat(entry_overhead * max(leaving.size, 1)))
    and Storage.set(:local, workbook_key, json.encode(rest))
}
