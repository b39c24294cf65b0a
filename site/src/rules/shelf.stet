// What one tab knows of a mentor's exercises: those that are stored, and its own changes to them.
import json { Json }
import ./exercise { Exercise, Student }

// What's saved under an exercise's own key. A deleted exercise leaves an empty entry, so that it
// can't come back as one of a shelf's fallbacks. The stamp tells one save from another.
pub data Entry { exercise: Exercise? = none, stamp: Int = 0 }
pub Entry is Json { is_saved = true }

// The text is kept to save reading it again. The entry is none if it can't be read.
// `replaced` has the stamps that this tab has saved over, in a row, with none for a missing entry.
data Reading { text: Text, entry: Entry?, replaced: List<Int?> = [] }

pub type Exercises = List<Exercise> where it.size > 0

// Tabs can't agree on a counter, so an id is a time in seconds and then a random part.
pub const ids_per_second = 1_000_000

pub type Shelf {
  // Each of these stands in for an exercise until it has an entry, as the example class does.
  fallbacks: List<Exercise>,
  readings: Map<Int, Reading>,
  // The changes that have yet to be saved.
  pub readonly waiting: Map<Int, Entry>,
  // Whether the last look found that a save had been undone, so that the next one may be too.
  pub readonly was_undone: Bool = false,
}

pub fn Shelf.new() -> Shelf { Shelf { fallbacks: [], readings: Map(), waiting: Map() } }

// The shelf with what's in storage now: the fallbacks, and the text of each entry.
pub fn Shelf.refreshed(self, fallbacks: [Exercise], texts: Map<Int, Text>) -> Shelf {
  // A change goes on waiting, whatever other tabs save, unless one deletes its exercise.
  claim every id: Int {
    if @waiting.has(id) and not result.is_deleted(id) { result.waiting.get(id) == @waiting.get(id) }
  }

  claim every id: Int { not (result.waiting.has(id) and result.is_deleted(id)) }

  var fresh = Shelf { fallbacks, readings: Map(), waiting: Map() }
  for id, text in texts {
    fresh.readings[id] = match @readings.get(id) {
      some(known) if known.text == text => known
      else => Reading { text, entry: json.try_decode<Entry>(text) }
    }
  }

  undone = @undone_in(fresh)
  var waiting = copy @waiting
  for id, entry in undone {
    invariant every other: Int {
      if @waiting.has(other) { waiting.get(other) == @waiting.get(other) }
    }

    if not waiting.has(id) { waiting[id] = entry }
  }

  waiting.retain((id, _) => not fresh.is_deleted(id))
  Shelf { ..fresh, waiting, was_undone: undone.size > 0 }
}

// If a busy tab saves into room that another has just taken, the browser later puts back what was
// there, and doesn't say so. If every entry has gone, the mentor has cleared the storage instead.
fn Shelf.undone_in(self, fresh: Shelf) -> Map<Int, Entry> {
  var undone = Map<Int, Entry>()
  if fresh.readings.size == 0 { return undone }
  for id, known in @readings {
    if known.replaced.has(fresh.readings.get(id)?.entry?.stamp) and known.entry is some(entry) {
      undone[id] = entry
    }
  }

  undone
}

fn Shelf.is_deleted(self, id: Int) -> Bool {
  @readings.get(id) is some(known) and known.entry is some(entry) and entry.exercise is none
}

pub fn Shelf.has_unreadable(self) -> Bool { @readings.any((_, known) => known.entry is none) }

// The exercises that have an entry, even an empty one, and so need no fallback.
pub fn Shelf.entered(self) -> List<Int> { @readings.keys() }

fn Shelf.stored(self, id: Int) -> Exercise? {
  known = @readings.get(id) else return @fallbacks.first_where(work => work.id == id)
  known.entry?.exercise
}

fn Shelf.latest(self, id: Int) -> Exercise? {
  if @waiting.get(id) is some(entry) { entry.exercise } else { @stored(id) }
}

fn Shelf.ids(self) -> List<Int> {
  Set.of(@fallbacks.map(work => work.id) + @readings.keys() + @waiting.keys()).keys().sorted()
}

fn Shelf.last_id(self) -> Int { @ids().last() else 0 }

// Oldest first. If two tabs have each deleted one of the last two, a blank one stands in.
pub fn Shelf.exercises(self) -> Exercises {
  Exercises.of(@ids().filter_map(id => @latest(id))) else [Exercise { id: @last_id() + 1 }]
}

// Every change comes through here. It's none to delete the exercise.
pub fn Shelf.put(edit self, id: Int, work: Exercise?) {
  claim @latest(id) == work
  claim every other: Int {
    other == id
      or (@latest(other) == (old self).latest(other)
        and @waiting.get(other) == (old @waiting).get(other))
  }

  if work == @stored(id) {
    _ = @waiting.swap_remove(id)
  } else {
    @waiting[id] = Entry { exercise: work }
  }
}

// Starts an exercise for these students, with none of their earlier output, and returns its id.
// An id is never used again, so a late change can't land in the wrong exercise.
pub fn Shelf.add(edit self, class: [Student], seconds: Int, random_part: Int) -> Int {
  id = max(seconds, @last_id() / ids_per_second + 1) * ids_per_second + random_part
  @put(id, Exercise { id, students: class.map(student => Student { name: student.name }) })
  id
}

// Returns none if the exercise has been deleted.
pub fn Shelf.change<R: Owned>(edit self, id: Int, make_change: fn(edit Exercise) -> R) -> R? {
  var work = try @exercises().first_where(one => one.id == id)
  answer = make_change(edit work)
  @put(id, work)
  answer
}

pub fn Shelf.note_saved(edit self, id: Int, entry: Entry, text: Text) {
  _ = @waiting.swap_remove(id)
  var replaced: List<Int?> = copy @readings.get(id)?.replaced else []
  replaced.push(@readings.get(id)?.entry?.stamp)
  @readings[id] = Reading { text, entry, replaced }
}
