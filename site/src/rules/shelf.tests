const a = Exercise { id: 0, title: "A" }
const b = Exercise { id: 1, title: "B" }

fn stored_as(entries: [(Int, Exercise?)]) -> Map<Int, Text> {
  Map.of(entries, ((id, exercise)) => (id, json.encode(Entry { exercise })))
}

fn titles(shelf: Shelf) -> List<Text> { shelf.exercises().map(work => work.title) }

test "an entry outranks a fallback, even if it's empty or can't be read" {
  expect titles(Shelf().refreshed([a, b], stored_as([(0, Exercise { title: "C" })]))) == ["C", "B"]
  expect titles(Shelf().refreshed([a, b], stored_as([(0, none)]))) == ["B"]
  damaged = Shelf().refreshed([a, b], Map.of([0], id => (id, "?")))
  expect titles(damaged) == ["B"] and damaged.has_unreadable()
}

test "a change waits through another tab's saves, but not through its deleting the exercise" {
  var shelf = Shelf().refreshed([a, b], Map())
  _ = shelf.change(0, it => it.title = "Mine")
  shelf = shelf.refreshed([], stored_as([(0, a), (1, Exercise { ..b, title: "Theirs" })]))
  expect titles(shelf) == ["Mine", "Theirs"] and shelf.waiting.keys() == [0]
  shelf = shelf.refreshed([], stored_as([(0, none), (1, b)]))
  expect titles(shelf) == ["B"] and shelf.waiting.size == 0
  expect shelf.change(0, it => it.add_test()) is none
}

test "nothing waits to be saved after a change that's empty or has been undone" {
  var shelf = Shelf().refreshed([a], Map())
  _ = shelf.change(0, it => it.title = "A")
  shelf.put(shelf.add([], 1_800_000_000, 5), none)
  expect shelf.waiting.size == 0 and titles(shelf) == ["A"]
}

test "if every exercise has been deleted, a blank one stands in and can be changed" {
  var shelf = Shelf().refreshed([], stored_as([(0, none), (1, none)]))
  expect shelf.exercises() == [Exercise { id: 2 }]
  _ = shelf.change(2, it => it.title = "New")
  expect titles(shelf) == ["New"] and shelf.waiting.keys() == [2]
}

test "a new exercise comes last, under an id that's never been used, even if the clock goes back" {
  var shelf = Shelf().refreshed([a], stored_as([(9 * ids_per_second + 7, none)]))
  first = shelf.add([], each(0, 9, 10), each(0, 7, ids_per_second - 1))
  second = shelf.add([], 9, 0)
  expect 9 * ids_per_second + 7 < first < second
  expect shelf.exercises().map(work => work.id) == [0, first, second]
}

test "a save waits again if what it replaced comes back, and not if another tab saves the same" {
  var shelf = Shelf().refreshed([], stored_as([(0, a)]))
  for stamp in 1..=2 {
    entry = Entry { exercise: Exercise { title: "Save {stamp}" }, stamp }
    shelf.note_saved(0, entry, json.encode(entry))
  }

  stamp = each(0, 1, 3)
  fresh = shelf.refreshed([], Map.of([0], id => (id, json.encode(Entry { exercise: a, stamp }))))
  expect titles(fresh) == if stamp == 3 { ["A"] } else { ["Save 2"] }
  expect fresh.waiting.has(0) == (stamp != 3)
}

test "nothing is saved again once the storage has been cleared" {
  var shelf = Shelf()
  shelf.note_saved(1, Entry { exercise: b }, json.encode(Entry { exercise: b }))
  expect shelf.refreshed([a], Map()).waiting.size == 0
}
