// How many decimal places Rounding keeps. The mentor picks that, or else leaves it on Auto.
import ./lines

pub const max_places = 10

pub type Places = Int where 0 <= it <= max_places

// On Auto, it's as many as the most precise expected number has.
pub fn places_for(expected: Str, chosen: Places?) -> Size {
  chosen else expected_places(expected) else max_places
}

// This is none if every expected number is whole, since a 7 doesn't say that 7.4 is near enough.
pub fn expected_places(expected: Str) -> Size? {
  most = lines.most_places(expected)
  if most == 0 { none } else { most }
}
