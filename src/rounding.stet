// Rounds a number to the last digit that Fortran shows under its field's descriptor.
import ./decimal { Decimal, is_nearest }
import ./descriptors { Real }
import ./layout { Field }

// Under E and D, a scale factor above 0 shows one more digit, and one below 0 turns digits into
// leading zeros. Returns none if Fortran doesn't allow this scale factor with these places.
fn exponential_digits(places: Int, scale: Int) -> Int? {
  if not (-places < scale < places + 2) { return none }
  if scale > 0 { places + 1 } else { places + scale }
}

// G is shown like F, with no scale factor, if its d digits come to at least 0.1 and under 10^d.
// Returns how many places it then has.
fn general_places(real: Real, number: Decimal) -> Int? {
  magnitude = number.magnitude()
  whole_digits = number.rounded_at(magnitude - real.places)?.magnitude() else magnitude
  if real.places > 0 and 0 <= whole_digits <= real.places {
    real.places - whole_digits
  } else {
    none
  }
}

// Returns the power of ten that the last digit shown is worth, or none if Fortran shows no digits.
fn last_shown(field: Field, number: Decimal) -> Int? {
  if field.kind is :integer(_) { return 0 }

  :real(real) = field.kind else return none
  magnitude = number.magnitude()
  match real.notation {
    :fixed => -real.places - field.modes.scale
    :scientific => magnitude - 1 - real.places
    :engineering => (magnitude - 1).floor_div(3) * 3 - real.places
    :general if general_places(real, number) is some(places) => -places
    :exponential | :double | :general =>
      magnitude - try exponential_digits(real.places, field.modes.scale)
  }
}

// Whether `after` is `number` rounded at 10^`power`, or none if it needs no rounding there.
spec fn is_rounded_at(after: Decimal?, number: Decimal, power: Int) -> Bool {
  if after is some(rounded) {
    is_nearest(rounded, number, power) and not number.is_multiple_of_ten_to(power)
  } else {
    number.is_multiple_of_ten_to(power)
  }
}

// Returns none if rounding doesn't change the number.
pub fn rounded_for(field: Field, number: Decimal) -> Decimal? {
  spec k = field.modes.scale
  spec magnitude = number.magnitude()

  claim if field.kind is :integer(_) { is_rounded_at(result, number, 0) }

  // A real is rounded at its last place, which counts from the exponent that Fortran shows.
  claim if field.kind is :real(real) {
    d = real.places
    is_like_e = if -d < k <= 0 {
      is_rounded_at(result, number, magnitude - k - d)
    } else if 0 < k < d + 2 {
      is_rounded_at(result, number, magnitude - k - (d - k + 1))
    } else {
      result is none
    }

    match real.notation {
      :fixed => is_rounded_at(result, number, -k - d)
      :exponential | :double => is_like_e
      :scientific => is_rounded_at(result, number, magnitude - 1 - d)
      :engineering => every whole in 1..=3 {
        (magnitude - whole) % 3 != 0 or is_rounded_at(result, number, magnitude - whole - d)
      }
      :general => {
        whole = (number.rounded_at(magnitude - d) else number).magnitude()
        if d > 0 and 0 <= whole <= d { is_rounded_at(result, number, whole - d) } else { is_like_e }
      }
    }
  }

  // No number changes sides, and only I and F can make a zero of a small measurement.
  claim if result is some(rounded) {
    if rounded.digits.is_empty() {
      field.kind is :integer(_) or (field.kind is :real(real) and real.notation is :fixed)
    } else {
      rounded.is_negative == number.is_negative
    }
  }

  number.rounded_at(try last_shown(field, number))
}
