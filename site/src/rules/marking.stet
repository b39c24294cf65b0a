// Marks one output against the expected one.
import ./allowances { Allowances, strict }
import ./difference { Difference, first_difference }
import ./fairness { is_fair }
import ./lines { Line }
import ./matching { allowing_more_keeps_a_match, matches }
import ./search
import ./second_difference { Blame, blame_of, first_lasting, is_already_blamed }
import ./skipping { Rest }

// A `near` output fails as things stand, but more allowances would pass it. Only a student can be
// `incomplete`, and never one output.
pub table Outcome | label: Str   | is_pass: Bool {
  exact           | "Exact"      | true
  accepted        | "Accepted"   | true
  near            | "Near miss"  | false
  incomplete      | "Incomplete" | false
  wrong           | "Wrong"      | false
  unmarked        | "Not marked" | false
}

pub data Mark {
  key test_id: Int,
  outcome: Outcome = :unmarked,
  remedies: List<Allowances> = [],
  // The first difference under the exercise's allowances.
  first: Difference? = none,
  // For a wrong output, what `first` blames, and the first difference that nothing would excuse.
  blame: Blame = Blame {},
  lasting: Difference? = none,
  // For an accepted output, the first difference that an allowance overlooked, if it needs one.
  excused: Difference? = none,
  has_skipped_prompts: Bool = false,
}

pub fn Mark.to_show(self) -> Difference? {
  if @first is none { @excused } else { @first }
}

// The difference to show after the first.
pub fn Mark.second(self) -> Difference? {
  claim result is none or result == @lasting

  if is_already_blamed(try @lasting, try @first, @blame) { none } else { @lasting }
}

// Turns a mark of what's left into one of the whole output.
pub fn Mark.in_original(self, rest: Rest) -> Mark {
  claim result.test_id == @test_id and result.remedies == @remedies
  claim result.outcome == if rest.has_skipped and @outcome == :exact { :accepted } else { @outcome }
  claim result.has_skipped_prompts == (rest.has_skipped or @has_skipped_prompts)
  claim if rest.has_skipped {
    result.to_show() == @to_show().map(found => rest.in_original(found))
      and result.lasting == @lasting.map(found => rest.in_original(found))
  } else {
    result == self
  }

  if not rest.has_skipped { return self }
  Mark {
    ..self,
    outcome: if @outcome == :exact { :accepted } else { @outcome },
    first: @first.map(found => rest.in_original(found)),
    lasting: @lasting.map(found => rest.in_original(found)),
    excused: @excused.map(found => rest.in_original(found)),
    has_skipped_prompts: true,
  }
}

pub fn mark(test_id: Int, expected: [Line], actual: [Line], allowed: Allowances) -> Mark {
  claim result.test_id == test_id and result.outcome.is_pass == matches(expected, actual, allowed)
  claim is_fair(result, expected, actual, allowed) and not result.has_skipped_prompts

  proof allowing_more_keeps_a_match(expected, actual, strict, allowed)
  remedies = search.remedies(expected, actual)
  first = first_difference(expected, actual, allowed) else {
    excused = first_difference(expected, actual, strict)
    return Mark {
      test_id,
      outcome: if excused is none { :exact } else { :accepted },
      remedies,
      excused,
    }
  }

  if not remedies.is_empty() { return Mark { test_id, outcome: :near, remedies, first } }
  lasting = first_lasting(expected, actual, allowed)
  Mark { test_id, outcome: :wrong, first, blame: blame_of(first, expected, actual), lasting }
}
