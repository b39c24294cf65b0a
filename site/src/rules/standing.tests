import ./allowances { combination_count, lenient, strict }
import ./difference { Problem }
import ./decimal_places { Places }
import ./prompts { Prompts }
import ./classes { exercise_with, id_at, means, student_with }

fn outcomes_of(one: Standing) -> List<Outcome> { one.marks.map(mark => mark.outcome) }

test "each test has its own automatic places, but chosen ones cover them all" {
  lina = student_with("Lina", ["Mean: 2.54", "Mean: 1.33", "Mean: 4.001"])
  work = Exercise { ..means(), allowed: Allowances([:rounding]), students: [lina] }
  expect outcomes_of(mark_class(work)[0]) == [:accepted, :exact, :wrong]
  expect outcomes_of(mark_class(Exercise { ..work, chosen_places: 2 })[0])
    == [:wrong, :exact, :accepted]
}

test "the fewest allowances are one combination for all the tests" {
  class = mark_class(
    exercise_with(
      ["a\n\nb", "a\n\nb"],
      [student_with("Nour", ["a\n \nb", "a\nb"]), student_with("Yusuf", ["a\n \nb", "a\n\nb "])],
    )
  )
  for (at, needed) in [(0, Allowances([:blank_lines])), (1, Allowances([:spacing]))] {
    expect search.fewest(class[at].remedies, strict) == needed
    expect search.fewest_to_add(class[at].remedies, strict) == needed
  }
}

test "a line that was printed for one test doesn't count toward another" {
  work = exercise_with(["a\nb", "c"], [student_with("Zaid", ["a", "b\nc"])])
  zaid = mark_class(Exercise { ..work, allowed: lenient })[0]
  expect zaid.outcome == :wrong and zaid.passed() == 0
  expect zaid.marks.map(mark => mark.first?.problem) == [Problem.missing(false), Problem.extra]
  expect zaid.marks.map(mark => mark.first?.actual.line) == [1, 0]
}

// These resemble each other, so that every outcome is common.
const texts: List<Text> = ["a\n\n1.5", "a\n \n1.5", "A\n1.54", "1.50\na", "a\n\n2", ""]

type Pick = Int where 0 <= it < 6
type Pairs = List<(Pick, Pick?)> where 1 <= it.size <= 4

fn drawn(pairs: Pairs, allowed: Allowances, chosen_places: Places?) -> Exercise {
  lina = student_with("Lina", pairs.map(pair => pair.1.map(pick => texts[pick])))
  Exercise { ..exercise_with(pairs.map(pair => texts[pair.0]), [lina]), allowed, chosen_places }
}

test "a student's result follows from marking each test as an exercise of its own" (
  pairs: Pairs,
  allowed: Allowances,
  chosen_places: Places?,
) {
  lina = mark_class(drawn(pairs, allowed, chosen_places))[0]
  alone = pairs
    .filter(pair => texts[pair.0] != "")
    .map(pair => mark_class(drawn([pair], allowed, chosen_places))[0])
  expect lina.marks.map(mark => Mark { ..mark, test_id: id_at(0) })
    == alone.map(one => one.marks[0])

  worst = [Outcome.wrong, :unmarked, :near, :accepted, :exact].first_where(
    outcome => alone.any(one => one.outcome == outcome)
  )
  expect lina.outcome
    == if alone.all(one => one.outcome == :unmarked) {
      Outcome.unmarked
    } else if worst == :unmarked {
      :incomplete
    } else {
      try worst
    }
}

test "the fewest allowances are those that trying every combination would find" (
  pairs: Pairs,
  allowed: Allowances,
) {
  set_time_limit(120s)
  remedies = mark_class(drawn(pairs, allowed, none))[0].remedies
  passing = List
    .filled_by(combination_count, bits => Allowances { bits: u8(bits) })
    .filter(tried => mark_class(drawn(pairs, tried, none))[0].outcome.is_pass)
  expect search.fewest(remedies, allowed)?.count() == passing.map(tried => tried.count()).min()
  expect search.fewest_to_add(remedies, allowed)?.count()
    == passing.map(tried => tried.without(allowed).count()).min()
}

test "marks that are used again are those that marking afresh would give" (
  pairs: Pairs,
  allowed: Allowances,
  other: Allowances,
  pick: Pick,
) {
  before = Exercise { ..drawn(pairs, allowed, none), prompts: each<Prompts>([], ["A"], ["1.5"]) }
  var work = copy before
  match each("expected", "output", "allowed", "places", "prompts", "student", "test") {
    "expected" => work.tests[0].expected = texts[pick]
    "output" => work.students[0].outputs[id_at(0)] = texts[pick]
    "allowed" => work.allowed = other
    "places" => work.chosen_places = pick
    "prompts" => work.prompts = ["A", "1.5"]
    "student" => work.students.insert(0, student_with("Omar", [texts[pick], "a"]))
    else => _ = work.remove_test(id_at(0))
  }

  expect mark_class(work, sheets_for(before, [])) == mark_class(work)
}
