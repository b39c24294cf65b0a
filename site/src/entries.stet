// Each exercise's entry in the browser's storage. That has no lock, and a busy tab sees it as it
// was some time ago. So each exercise has a key of its own, which no change to another one writes.
import ./rules/exercise { Exercise }
import ./rules/shelf { Entry }

pub const key_prefix = "exercise/"

// The text of each entry, by its exercise's id.
pub fn read_all() -> Map<Int, Text> {
  var texts = Map<Int, Text>()
  for key in Storage.keys(:local) {
    id = key.strip_prefix(key_prefix)?.to_int() else continue
    texts[id] = Storage.get(:local, key) else continue
  }

  texts
}

// Returns false if the browser refuses it, as it does when there's no room.
pub fn write(id: Int, text: Str) -> Bool { Storage.set(:local, "{key_prefix}{id}", text) }

pub fn stamped(take exercise: Exercise?) -> Entry {
  Entry { exercise, stamp: Random.below(1_000_000_000) }
}
