// Finds the combinations of allowances that reconcile an output with the expected one.
import ./allowances { Allowance, Allowances, combination_count, lenient, strict }
import ./lines { Line }
import ./matching { allowing_more_keeps_a_match, matches }

// Returns the ways to reconcile the two, leaving out any that only adds to another.
pub fn remedies(expected: [Line], actual: [Line]) -> List<Allowances> {
  claim every remedy in result { matches(expected, actual, remedy) }
  claim every allowed: Allowances {
    if matches(expected, actual, allowed) { suffices(allowed, result) }
  }

  if not matches(expected, actual, lenient) {
    prove every allowed: Allowances {
      if matches(expected, actual, allowed) returns is_match { not is_match }
    } by {
      allowing_more_keeps_a_match(expected, actual, allowed, lenient)
    }

    return []
  }

  // Comparing is the slow part, and this usually leaves just one combination to compare.
  needed = indispensable(expected, actual)
  var found = List<Allowances>()
  for bits in 0..combination_count {
    invariant every tried: Allowances {
      if tried.bits < bits and matches(expected, actual, tried) { suffices(tried, found) }
    }

    candidate = Allowances { bits: u8(bits) }
    if not candidate.includes(needed) or suffices(candidate, found) { continue }
    if matches(expected, actual, candidate) { found.push(candidate) }
  }

  found
}

// The allowances that all the others together can't make up for.
fn indispensable(expected: [Line], actual: [Line]) -> Allowances {
  claim every allowed: Allowances {
    if matches(expected, actual, allowed) { allowed.includes(result) }
  }

  var needed = strict
  for allowance in Allowance.all {
    others = lenient.minus(allowance)
    if matches(expected, actual, others) { continue }
    prove every allowed: Allowances {
      if matches(expected, actual, allowed) { allowed.has(allowance) }
    } by {
      allowing_more_keeps_a_match(expected, actual, allowed, others)
    }

    needed = needed.plus(allowance)
  }

  needed
}

pub fn suffices(allowed: Allowances, found: [Allowances]) -> Bool {
  found.any(remedy => allowed.includes(remedy))
}

// The ways to reconcile several outputs at once, given each one's remedies. Joining the fewest for
// each wouldn't do, since one allowance may stand in for two.
pub fn shared(each_found: [List<Allowances>]) -> List<Allowances> {
  claim every allowed: Allowances {
    suffices(allowed, result)
      == (not each_found.is_empty() and every own in each_found { suffices(allowed, own) })
  }

  var found = List<Allowances>()
  if each_found.is_empty() { return found }
  for bits in 0..combination_count {
    invariant every remedy in found {
      every own in each_found { suffices(remedy, own) }
    }

    invariant every tried: Allowances {
      if tried.bits < bits and every own in each_found { suffices(tried, own) } {
        suffices(tried, found)
      }
    }

    candidate = Allowances { bits: u8(bits) }
    if suffices(candidate, found) { continue }
    if each_found.all(own => suffices(candidate, own)) { found.push(candidate) }
  }

  found
}

// The remedy with the fewest allowances. A tie goes to the one that asks least of the mentor.
pub fn fewest(found: [Allowances], allowed: Allowances) -> Allowances? {
  claim (result is none) == found.is_empty()
  claim if result is some(best) {
    found.has(best) and every other in found { best.count() <= other.count() }
  }

  found.min_by(remedy => (remedy.count(), remedy.without(allowed).count()))
}

// The fewest allowances that would have to be added to those that are allowed.
pub fn fewest_to_add(found: [Allowances], allowed: Allowances) -> Allowances? {
  claim (result is none) == found.is_empty()
  claim if result is some(extra) {
    any remedy in found { extra == remedy.without(allowed) }
      and every other in found { extra.count() <= other.without(allowed).count() }
  }

  found.map(remedy => remedy.without(allowed)).min_by(extra => extra.count())
}
