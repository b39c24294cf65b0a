// Keeps the exercises in the browser. Its storage has no lock, and a busy tab sees it as it was
// some time ago. So each exercise is saved under a key of its own, which no change to another one
// writes.
import json
import storage
import ./rules/exercise { Exercise, Student }
import ./rules/sample
import ./rules/shelf { Entry, Shelf, ids_per_second }
import ./rules/workbook { Workbook }

const prefix = "exercise/"
const workbook_key = "workbook"

// An exercise takes at most this many more characters as an entry than in the workbook.
const entry_overhead = 64

// When this changes, there may be room. It isn't read again then, since an exercise that's leaving
// it may not have its entry yet.
live book = storage.slot(
  workbook_key,
  Workbook { exercises: [sample.example] },
  shows_notice: false,
  on.outside_change: save_waiting(),
)

live other_tabs = storage.watch(prefix, on.outside_change: catch_up())

var known = Shelf().refreshed(@book.value.exercises, entry_texts())

pub live exercises = @known.exercises()
pub live is_unsaved = @known.waiting.size > 0
pub live is_unreadable = @book.is_unreadable
pub live has_unreadable_exercise = @known.has_unreadable()

live opened = storage.slot("last-opened", 0, shows_notice: false)
pub live last_opened = @opened.found else @book.value.last_opened

pub fn note_opened(id: Int) { @opened.set(id) }

pub fn add(class: [Student]) -> Int {
  read_again()
  id = @known.add(class, Clock.now().ms() / 1000, Random.below(ids_per_second))
  save_waiting()
  id
}

// Removing the only exercise leaves a blank one.
pub fn remove(id: Int) {
  read_again()
  if @exercises.all(work => work.id == id) { _ = add([]) }
  @known.remove(id)
  save_waiting()
}

// Returns none if the exercise has been deleted.
pub fn change<R: Owned>(id: Int, make_change: fn(edit Exercise) -> R) -> R? {
  read_again()
  answer = @known.change(id, make_change)
  save_waiting()
  answer
}

fn catch_up() {
  read_again()
  save_waiting()
}

fn read_again() {
  @book.read_again()
  @known = @known.refreshed(@book.value.exercises, entry_texts())
}

fn entry_texts() -> Map<Int, Text> {
  var texts = Map<Int, Text>()
  for key in Storage.keys(:local) {
    if key.strip_prefix(prefix)?.to_int() is some(id) and Storage.get(:local, key) is some(text) {
      texts[id] = text
    }
  }

  texts
}

// One save may make room for another that has just failed, so the rest are then tried again.
fn save_waiting() {
  for id, entry in copy @known.waiting {
    if save(id, entry) { return save_waiting() }
  }
}

fn save(id: Int, entry: Entry) -> Bool {
  (key, text) = ("{prefix}{id}", json.encode(entry))
  if not Storage.set(:local, key, text)
      and not (make_room(id, entry) and Storage.set(:local, key, text)) {
    return false
  }

  @known.note_saved(id, text)

  // A busy tab may write an older workbook over this one. That only brings back copies of
  // exercises that have entries, and those are never read.
  rest = @book.value.without(@known.entered())
  if rest != @book.value or @book.is_unreadable { @book.set(rest) }
  true
}

// If there's no room for an exercise twice, it has to leave the workbook before it gets its entry.
// It's saved in place first, with spaces for the overhead, so it only leaves if the entry will fit.
fn make_room(id: Int, entry: Entry) -> Bool {
  rest = @book.value.without(@known.entered() + [id])
  if rest == @book.value or @book.is_unreadable { return false }
  var trial = copy rest
  if entry.exercise is some(work) { trial.exercises.push(work) }
  Storage.set(:local, workbook_key, json.encode(trial) + " ".repeat(entry_overhead))
    and Storage.set(:local, workbook_key, json.encode(rest))
}
