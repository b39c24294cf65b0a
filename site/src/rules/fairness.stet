// What it means for the mark of one output to be fair. Only claims use these definitions.
import ./allowances { Allowances, lenient, strict }
import ./difference { Difference }
import ./exactness { is_first_difference, is_wrong_in_any_order }
import ./lines { Line }
import ./marking { Mark, Outcome }
import ./matching { allowing_more_keeps_a_match, matches }
import ./search { suffices }

// All that a mark says about two outputs is true of them.
pub spec fn is_fair(given: Mark, expected: [Line], actual: [Line], allowed: Allowances) -> Bool {
  shown_under = if given.outcome.is_pass { strict } else { allowed }
  given.outcome == deserved(expected, actual, allowed)
    and given.remedies.is_empty() == (given.outcome == :wrong)
    and every remedy in given.remedies { matches(expected, actual, remedy) }
    and every tried: Allowances {
      if matches(expected, actual, tried) returns true { suffices(tried, given.remedies) }
    }
    and is_first_difference(expected, actual, allowed, given.first)
    and is_first_difference(expected, actual, shown_under, given.to_show())
    and if given.outcome == :wrong {
      is_first_lasting(expected, actual, allowed, given.lasting)
    } else {
      given.lasting is none
    }
}

spec fn deserved(expected: [Line], actual: [Line], allowed: Allowances) -> Outcome {
  if matches(expected, actual, strict) { return :exact }
  if matches(expected, actual, allowed) { return :accepted }
  if matches(expected, actual, lenient) { :near } else { :wrong }
}

// The first difference with everything allowed, perhaps apart from line order if that's off.
// Either way, it's one that line order wouldn't excuse.
pub spec fn is_first_lasting(
  expected: [Line],
  actual: [Line],
  allowed: Allowances,
  found: Difference?,
) -> Bool {
  found is some(mistake)
    and is_wrong_in_any_order(expected, actual, lenient, mistake)
    and (is_first_difference(expected, actual, lenient, found)
      or (not allowed.has(:line_order)
        and is_first_difference(expected, actual, lenient.minus(:line_order), found)))
}

// A mark's remedies are enough to advise on its one output. The fewest allowances among them would
// pass it, and so would adding the fewest that are lacking. In each case, no smaller choice would.
// What the page shows is a standing's advice, over all the tests: see shared_advice_is_best.
pub proof fn advice_is_best(
  given: Mark,
  expected: [Line],
  actual: [Line],
  allowed: Allowances,
  rival: Allowances,
) {
  require is_fair(given, expected, actual, allowed)
  require matches(expected, actual, rival) returns _

  spec listed = search.fewest(given.remedies, allowed)
  spec suggested = search.fewest_to_add(given.remedies, allowed)
  claim (listed is none) == (given.outcome == :wrong)
  claim if listed is some(best) { matches(expected, actual, best) }
  claim if suggested is some(extra) and rival.includes(allowed) and rival.includes(extra) {
    matches(expected, actual, rival)
  }

  claim if matches(expected, actual, rival) {
    listed is some(best) and best.count() <= rival.count()
  }

  claim if matches(expected, actual, rival) {
    suggested is some(extra) and extra.count() <= rival.without(allowed).count()
  }

  // The switches rely on this to say what they would change, without marking the class again.
  claim suffices(rival, given.remedies) == matches(expected, actual, rival)

  if given.remedies.first_where(one => rival.includes(one)) is some(remedy) {
    allowing_more_keeps_a_match(expected, actual, remedy, rival)
  }

  prove every remedy in given.remedies {
    if rival.includes(allowed) and rival.includes(remedy.without(allowed)) {
      rival.includes(remedy)
    }
  }

  prove every remedy in given.remedies {
    if rival.includes(remedy) { remedy.count() <= rival.count() }
  }

  prove every remedy in given.remedies {
    if rival.includes(remedy) {
      remedy.without(allowed).count() <= rival.without(allowed).count()
    }
  }
}
