// The ways to spell a number in a field. These are only proposals, and some drop digits or mean
// another number. The writing module takes the first one that reads back correctly.
import ./decimal { Decimal }
import ./descriptors { Count, Real }
import ./layout { Field }

// The number is divided by 10^`power`. It's shown with `places` digits after a point, or with no
// point if that's none, and then comes `suffix`.
pub type Spelling { power: Int, places: Size?, min_digits: Count = 0, suffix: Text = "" }

// Returns the characters for exactly one field, or none if they don't fit.
pub fn Spelling.render(self, field: Field, number: Decimal) -> List<u8>? {
  places = @places else 0
  var whole = if number.digits.is_empty() { 0 } else { number.magnitude() - @power }
  whole = max(max(whole, @min_digits), if places == 0 { 1 } else { 0 })
  var room = field.width - whole - places - @suffix.size
  if @places is not none { room -= 1 }
  if number.is_negative { room -= 1 }
  if room < 0 { return none }

  // A plus sign, and then the zero in 0.5, are written if there's room.
  has_plus = field.modes.shows_plus and not number.is_negative and room > 0
  if has_plus { room -= 1 }
  if whole == 0 and room > 0 { (whole, room) = (1, room - 1) }

  var out = List.filled(room, u8(' '))
  if number.is_negative { out.push('-') }
  if has_plus { out.push('+') }
  for power in reverse @power..@power + whole { out.push(number.digit_for(power)) }
  if @places is not none { out.push('.') }
  for power in reverse @power - places..@power { out.push(number.digit_for(power)) }
  out.extend(@suffix)
  out
}

// Returns how many places it takes to show all of the number, once it's divided by 10^`power`.
fn places_needed(number: Decimal, power: Int) -> Size {
  if number.digits.is_empty() { return 0 }
  max(power - number.magnitude() + number.significant().size, 0)
}

fn fixed(field: Field, real: Real, number: Decimal, prefers_implied: Bool) -> List<Spelling> {
  power = -field.modes.scale
  needed = places_needed(number, power)
  implied = Spelling { power: power - real.places, places: none }
  fortran = Spelling { power, places: max(real.places, needed) }
  as_given = Spelling { power, places: max(power - number.exponent, 0) }
  shortest = Spelling { power, places: needed }
  if prefers_implied {
    [implied, fortran, as_given, shortest]
  } else {
    [fortran, as_given, implied, shortest]
  }
}

// Unless the descriptor gives the exponent's width, a third digit takes the letter's place.
fn exponent_text(real: Real, power: Int) -> Text {
  letter = if real.notation is :double { "D" } else { "E" }
  signed = "{if power < 0 { "-" } else { "+" }}{power.abs().zero_pad(real.exponent_digits else 2)}"
  if real.exponent_digits is none and 100 <= power.abs() <= 999 {
    signed
  } else {
    "{letter}{signed}"
  }
}

fn with_exponent(field: Field, real: Real, number: Decimal) -> Spelling {
  is_zero = number.digits.is_empty()
  scale = field.modes.scale
  (whole_digits, places) = match real.notation {
    :scientific => (1, real.places)
    :engineering =>
      (if is_zero { 1 } else { (number.magnitude() - 1).floor_mod(3) + 1 }, real.places)
    else => (scale, if scale > 0 { real.places - scale + 1 } else { real.places })
  }

  power = if is_zero { 0 } else { number.magnitude() - whole_digits }
  Spelling {
    power,
    places: max(places, places_needed(number, power)),
    suffix: exponent_text(real, power),
  }
}

// G writes a number from 0.1 up to 10^d like F, with blanks where the exponent would be.
fn general(real: Real, number: Decimal) -> Spelling? {
  whole_digits = if number.digits.is_empty() { 1 } else { number.magnitude() }
  if not (0 <= whole_digits <= real.places) { return none }
  Spelling {
    power: 0,
    places: max(real.places - whole_digits, places_needed(number, 0)),
    suffix: " ".repeat((real.exponent_digits else 2) + 2),
  }
}

// The field's descriptor reads these too, though Fortran wouldn't write them. With them, any number
// that was read from a field fits that field again.
pub fn last_resorts(field: Field, number: Decimal) -> List<Spelling> {
  if field.kind is :integer(_) { return [Spelling { power: 0, places: none }] }

  :real(real) = field.kind else return []
  var found = fixed(field, real, number, prefers_implied: false)
  first = number.magnitude()
  last = first - number.significant().size
  for letter in ["E", ""] {
    for power in [first - 1, first, last] {
      found.push(Spelling {
        power,
        places: places_needed(number, power),
        suffix: "{letter}{power}",
      })
    }

    found.push(Spelling { power: last, places: none, suffix: "{letter}{last + real.places}" })
  }

  found
}

// Returns the spellings in order of preference. The first is Fortran's own, with more places if the
// number has them, unless the caller prefers an F field's point to be implied.
pub fn spellings(field: Field, number: Decimal, prefers_implied: Bool) -> List<Spelling> {
  match field.kind {
    :integer(min_digits) => [Spelling { power: 0, places: none, min_digits }]
    :real(real) if real.notation is :fixed => fixed(field, real, number, prefers_implied)
    :real(real) if real.notation is :general and general(real, number) is some(plain) => [
      plain,
      with_exponent(field, real, number),
    ]
    :real(real) => [with_exponent(field, real, number)]
    :text | :logical => []
  }
}
