import ./allowances { Allowances }
import ./exercise { Student, Test }

// An exercise's first test has the id 0.
fn on_first_test(name: Text, output: Text) -> Student {
  Student { name, outputs: Map.of([output], text => (0, text)) }
}

test "all that was saved before there were tests is kept, and reads back once it's saved again" {
  book = json.decode<Workbook>(
    `{"exercises":[{"id":3,"title":"Sums","expected":"7","allowed":{"bits":32},"chosen_places":0,`
      + `"students":[{"name":"A","output":"7.4"},{"name":"B","output":""},{"name":"C"}]},{"id":4}],`
      + `"last_opened":3,"next_id":5}`
  )
  sums = Exercise {
    id: 3,
    title: "Sums",
    tests: [Test { expected: "7" }],
    allowed: Allowances([:rounding]),
    chosen_places: 0,
    students: [on_first_test("A", "7.4"), on_first_test("B", ""), Student { name: "C" }],
  }

  expect book
    == Workbook { exercises: [sums, Exercise { id: 4 }], last_opened: 3, unused_counter: 5 }
  expect json.decode<Workbook>(json.encode(book)) == book
}

test "an exercise that was saved with tests, before there were prompts, opens with none" {
  book = json.decode<Workbook>(
    `{"exercises":[{"stet_version":2,"id":0,"title":"Sums","tests":[{"id":0,"input":"",`
      + `"expected":"7"}],"next_test_id":1,"allowed":{"bits":0},"students":[{"stet_version":2,`
      + `"name":"A","outputs":[[0,"7"]]}]}],"last_opened":0,"next_id":1}`
  )
  sums = Exercise {
    title: "Sums",
    tests: [Test { expected: "7" }],
    students: [on_first_test("A", "7")],
  }

  expect book == Workbook { exercises: [sums] } and book.exercises[0].prompts.is_empty()
}
