// Rounds a number to the last digit that Fortran shows under its field's descriptor.
import ./decimal { Decimal }
import ./descriptors { Real }
import ./layout { Field }

// Under E and D, a scale factor above 0 shows one more digit, and one below 0 turns digits into
// leading zeros. Returns none if Fortran doesn't allow this scale factor with these places.
fn exponential_digits(places: Int, scale: Int) -> Int? {
  if not (-places < scale < places + 2) { return none }
  if scale > 0 { places + 1 } else { places + scale }
}

// G is shown like F, with no scale factor, if its d digits come to at least 0.1 and under 10^d.
// Returns how many places it then has.
fn general_places(real: Real, number: Decimal) -> Int? {
  magnitude = number.magnitude()
  whole_digits = number.rounded_at(magnitude - real.places)?.magnitude() else magnitude
  if real.places > 0 and 0 <= whole_digits <= real.places {
    real.places - whole_digits
  } else {
    none
  }
}

// Returns the power of ten that the last digit shown is worth, or none if Fortran shows no digits.
fn last_shown(field: Field, number: Decimal) -> Int? {
  if field.kind is :integer(_) { return 0 }

  :real(real) = field.kind else return none
  magnitude = number.magnitude()
  match real.notation {
    :fixed => -real.places - field.modes.scale
    :scientific => magnitude - 1 - real.places
    :engineering => (magnitude - 1).floor_div(3) * 3 - real.places
    :general if general_places(real, number) is some(places) => -places
    :exponential | :double | :general =>
      magnitude - try exponential_digits(real.places, field.modes.scale)
  }
}

// Returns none if rounding doesn't change the number.
pub fn rounded_for(field: Field, number: Decimal) -> Decimal? {
  number.rounded_at(try last_shown(field, number))
}
