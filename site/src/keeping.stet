// Keeps the exercises in the browser. A change reads the storage again, is made on the shelf, and
// waits there until its entry has been written. What older versions saved is left to moving.stet.
import json
import storage
import ./entries
import ./moving
import ./rules/exercise { Exercise, Student }
import ./rules/shelf { ids_per_second }

// When another tab writes something, there may be news, or room for a change that's waiting.
live other_tabs = storage.watch(entries.key_prefix, on.outside_change: catch_up())
live old_format = moving.old_format(on.outside_change: save_waiting())

// The exercises as they are now, saved or not. The page shows no other copy of them.
var current = @old_format.move_out()

pub live exercises = @current.exercises()
pub live is_unsaved = @current.waiting.size > 0 or @current.was_undone
pub live has_unreadable_exercise = @current.has_unreadable()
pub live is_old_format_unreadable = @old_format.is_unreadable

live opened = storage.slot("last-opened", 0, shows_notice: false)
pub live last_opened = @opened.found else @old_format.last_opened

pub fn note_opened(id: Int) { @opened.set(id) }

pub fn add(class: [Student]) -> Int {
  read_again()
  id = @current.add(class, Clock.now().ms() / 1000, Random.below(ids_per_second))
  save_waiting()
  id
}

// Removing the only exercise leaves a blank one.
pub fn remove(id: Int) {
  read_again()
  if @exercises.all(work => work.id == id) { _ = add([]) }
  @current.put(id, none)
  save_waiting()
}

// Returns none if the exercise has been deleted.
pub fn change<R: Owned>(id: Int, make_change: fn(edit Exercise) -> R) -> R? {
  read_again()
  answer = @current.change(id, make_change)
  save_waiting()
  answer
}

fn catch_up() {
  read_again()
  save_waiting()
}

fn read_again() {
  @old_format.read_again()
  @current = @current.refreshed(@old_format.unmoved, entries.read_all())
}

// One save may make room for another that has just failed, so the rest are then tried again.
fn save_waiting() {
  for id, entry in copy @current.waiting {
    work = entry.exercise

    // Once everything has moved out of the old format, this is just a call of `save`.
    is_saved = @old_format.make_way(id, work, @current.entered(), () => save(id, work))
    if is_saved { return save_waiting() }
  }
}

fn save(id: Int, work: Exercise?) -> Bool {
  entry = entries.stamped(work)
  text = json.encode(entry)
  if not entries.write(id, text) { return false }
  @current.note_saved(id, entry, text)
  @save_count += 1
  true
}

var save_count = 0

// Chromium undoes a save without a word if another tab has just taken the room. An idle tab can see
// that within some 25 ms, so a second is ample, and spares a look at each letter that's typed.
const time_to_settle = 1s

task notice_undone_saves {
  run while @save_count > 0
  restart on @save_count

  await sleep(time_to_settle)
  catch_up()

  // A tab that was busy marking for all that time took its look before it heard from the browser.
  await sleep(time_to_settle)
  catch_up()
}
