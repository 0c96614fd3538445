// The ways to spell a number in a field. These are only proposals, and some drop digits or mean
// another number. The writing module takes the first one that reads back correctly.
import ./decimal { Decimal }
import ./descriptors { Count, Real }
import ./layout { Field }

// The number is divided by 10^`power`. It's shown with `places` digits after a point, or with no
// point if that's none, and then comes `suffix`.
pub type Spelling { power: Int, places: Size?, min_digits: Count = 0, suffix: Text = "" }

// Returns the characters for exactly one field, or none if they don't fit.
pub fn Spelling.render(self, field: Field, number: Decimal) -> List<u8>? {
  places = @places else 0
  var whole = if number.digits.is_empty() { 0 } else { number.magnitude() - @power }
  whole = max(max(whole, @min_digits), if places == 0 { 1 } else { 0 })
  var room = field.width - whole - places - @suffix.size
  if @places is not none { room -= 1 }
  if number.is_negative { room -= 1 }
  if room < 0 { return none }

  // A plus sign, and then the zero in 0.5, are written if there's room.
  has_plus = field.modes.shows_plus and not number.is_negative and room > 0
  if has_plus { room -= 1 }
  if whole == 0 and room > 0 { (whole, room) = (1, room - 1) }

  var out = List.filled(room, u8(' '))
  if number.is_negative { out.push('-') }
  if has_plus { out.push('+') }
  for power in reverse @power..@power + whole { out.push(number.digit_for(power)) }
  if @places is not none { out.push('.') }
  for power in reverse @power - places..@power { out.push(number.digit_for(power)) }
  out.extend(@suffix)
  out
}

// Returns how many places it takes to show all of the number, once it's divided by 10^`power`.
fn places_needed(number: Decimal, power: Int) -> Size {
  if number.digits.is_empty() { return 0 }
  max(power - number.magnitude() + number.significant().size, 0)
}

fn fixed(field: Field, real: Real, number: Decimal, prefers_implied: Bool) -> List<Spelling> {
  power = -field.modes.scale
  needed = places_needed(number, power)
  implied = Spelling { power: power - real.places, places: none }
  fortran = Spelling { power, places: max(real.places, needed) }
  as_given = Spelling { power, places: max(power - number.exponent, 0) }
  shortest = Spelling { power, places: needed }
  if prefers_implied {
    [implied, fortran, as_given, shortest]
  } else {
    [fortran, as_given, implied, shortest]
  }
}

// Returns the spellings in order of preference. The first is Fortran's own, with more places if the
// number has them, unless the caller prefers an F field's point to be implied.
pub fn spellings(field: Field, number: Decimal, prefers_implied: Bool) -> List<Spelling> {
  match field.kind {
    :integer(min_digits) => [Spelling { power: 0, places: none, min_digits }]
    :real(real) => fixed(field, real, number, prefers_implied)
    :text | :logical => []
  }
}
