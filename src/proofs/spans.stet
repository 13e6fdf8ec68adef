// Why points are spelled as keys that sort in the same order, and why those keys are short.
part of spans

spec fn Span.spelling(self, point: Int) -> [u8] {
  @prefix.bytes + if point == point_count { "~".bytes } else { letters_of(point, point_letters) }
}

// A number with this many places in base 26, without its trailing zeros.
spec fn letters_of(point: Int, places: Int) -> [u8] {
  decreases places

  if point <= 0 or places <= 0 { return [] }
  unit = base.power(places - 1)
  [letter_for(point / unit)] + letters_of(point % unit, places - 1)
}

spec fn letter_for(digit: Int) -> u8 {
  if 0 <= digit < base { 'a' + u8(digit) } else { '?' }
}

proof fn letters_make_key(point: Int, places: Int) {
  require 0 < point < base.power(places)
  decreases places

  claim is_letters(letters_of(point, places))
  claim letters_of(point, places).last() is some('b'..='z')

  rest = point % base.power(places - 1)
  if rest > 0 { letters_make_key(rest, places - 1) }
}

proof fn letters_ascend(low: Int, high: Int, places: Int) {
  require 0 <= low < high < base.power(places)
  decreases places

  claim letters_of(low, places).less(letters_of(high, places))

  unit = base.power(places - 1)
  if low > 0 and low / unit == high / unit { letters_ascend(low % unit, high % unit, places - 1) }
}

proof fn spellings_ascend(span: Span, low: Int, high: Int) {
  require 0 <= low < high <= point_count

  claim span.spelling(low).less(span.spelling(high))

  if high < point_count { letters_ascend(low, high, point_letters) }
}

proof fn gaps_fit(width: Int, rank: Int, count: Int) {
  require 0 <= rank < count < width

  spec gap = width / (count + 1)
  claim 1 <= gap <= gap * (rank + 1) <= width - gap
}

spec fn rounded(point: Int, unit: Int) -> Int {
  if unit <= 0 { point } else { (point + unit / 2) / unit * unit }
}

// How many of a point's last places `even_point` rounds away.
spec fn round_places(gap: Int) -> Int {
  claim result >= 0

  if gap < 2 * base { 0 } else { 1 + round_places(gap / base) }
}

proof fn round_places_bounds(gap: Int) {
  require gap >= 0

  claim round_places(gap) == 0 or 2 * base.power(round_places(gap)) <= gap
  claim gap < 2 * base * base.power(round_places(gap))

  if gap >= 2 * base { round_places_bounds(gap / base) }
}

proof fn finds_round_places(gap: Int, places: Int) {
  require places >= 0, 0 <= gap < 2 * base * base.power(places)
  require places == 0 or 2 * base.power(places) <= gap

  claim round_places(gap) == places

  if places > 0 { finds_round_places(gap / base, places - 1) }
}

// How many of a point's last places have to be 0, for its key to have at most `size` letters.
spec fn Span.spare_places(self, size: Int) -> Int { max(@prefix.size + point_letters - size, 0) }

// Whether the bounds are round, and leave two units for each gap between the cards.
spec fn is_roomy(low: Int, high: Int, count: Int, unit: Int) -> Bool {
  unit >= 1 and low % unit == 0 and high % unit == 0 and 2 * unit * (count + 1) <= high - low
}

proof fn stays_multiple(point: Int, unit: Int, units: Int) {
  require unit >= 1, point >= 0, point % unit == 0, point + units * unit >= 0

  claim (point + units * unit) % unit == 0
}

proof fn round_is_short(point: Int, places: Int, zeros: Int) {
  require 0 <= zeros <= places, 0 <= point < base.power(places), point % base.power(zeros) == 0
  decreases places

  claim letters_of(point, places).size <= places - zeros

  if point > 0 and zeros < places {
    unit = base.power(places - 1)
    power_of_sum(base, places - 1 - zeros, zeros)
    round_is_short(point % unit, places - 1, zeros)
  }
}

// Rounding never takes a point past a round one.
proof fn rounding_stops_at(point: Int, unit: Int, limit: Int) {
  require point >= 0, unit >= 1, limit >= 0, limit % unit == 0

  claim if limit <= point { limit <= rounded(point, unit) }
  claim if point <= limit { rounded(point, unit) <= limit }
}

proof fn rounding_leaves_room(low: Int, high: Int, rank: Int, count: Int, zeros: Int, point: Int) {
  require 0 <= low < high, 0 <= rank < count, zeros >= 0

  spec gap = (high - low) / (count + 1)
  spec fine = base.power(zeros)
  spec unit = base.power(round_places(gap))

  require is_roomy(low, high, count, fine), point == rounded(low + gap * (rank + 1), unit)

  claim is_roomy(low, point, rank, fine) and is_roomy(point, high, count - rank - 1, fine)

  exact = low + gap * (rank + 1)
  prove 2 * fine <= gap and gap * (count + 1) <= high - low
  round_places_bounds(gap)
  if round_places(gap) < zeros {
    power_grows_with_exponent(base, round_places(gap) + 1, zeros)
  }

  power_of_sum(base, round_places(gap) - zeros, zeros)

  // Either the room that each side needs ends on a round point, or there's plenty to spare.
  if round_places(gap) == zeros {
    stays_multiple(low, fine, 2 * (rank + 1))
    rounding_stops_at(exact, fine, low + 2 * (rank + 1) * fine)
    stays_multiple(high, fine, 2 * (rank - count))
    rounding_stops_at(exact, fine, high + 2 * (rank - count) * fine)
  } else {
    power_grows_with_exponent(base, zeros + 1, round_places(gap))
    prove unit / 2 + 2 * fine <= gap
  }
}
