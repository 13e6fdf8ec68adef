// Why points are spelled as keys that sort in the same order.
part of spans

spec fn Span.spelling(self, point: Int) -> [u8] {
  @prefix.bytes + if point == point_count { "~".bytes } else { letters_of(point, point_letters) }
}

// A number with this many places in base 26, without its trailing zeros.
spec fn letters_of(point: Int, places: Int) -> [u8] {
  decreases places

  if point <= 0 or places <= 0 { return [] }
  unit = base.power(places - 1)
  [letter_for(point / unit)] + letters_of(point % unit, places - 1)
}

spec fn letter_for(digit: Int) -> u8 {
  if 0 <= digit < base { 'a' + u8(digit) } else { '?' }
}

proof fn first_letter(point: Int, places: Int) {
  require 0 < point < base.power(places)

  spec unit = base.power(places - 1)
  claim places > 0 and base.power(places) == base * unit
  claim 0 <= point / unit < base and 0 <= point % unit < unit
  claim point / unit > 0 or point % unit > 0

  quotient_bound(point, unit, base)
}

proof fn letters_make_key(point: Int, places: Int) {
  require 0 < point < base.power(places)
  decreases places

  claim is_letters(letters_of(point, places))
  claim letters_of(point, places).last() is some('b'..='z')

  first_letter(point, places)
  rest = point % base.power(places - 1)
  if rest > 0 { letters_make_key(rest, places - 1) }
}

proof fn letters_ascend(low: Int, high: Int, places: Int) {
  require 0 <= low < high < base.power(places)
  decreases places

  claim letters_of(low, places).less(letters_of(high, places))

  first_letter(high, places)
  unit = base.power(places - 1)
  less_past(letters_of(low, places), letters_of(high, places), 0)
  if low > 0 {
    first_letter(low, places)
    prove low / unit <= high / unit
    if low / unit == high / unit {
      letters_ascend(low % unit, high % unit, places - 1)
      less_after(
        [letter_for(low / unit)],
        letters_of(low % unit, places - 1),
        letters_of(high % unit, places - 1),
      )
    }
  }
}

proof fn less_after(prefix: [u8], low: [u8], high: [u8]) {
  require low.less(high)

  claim (prefix + low).less(prefix + high)

  less_past(prefix + low, prefix + high, prefix.size)
}

proof fn spellings_ascend(span: Span, low: Int, high: Int) {
  require 0 <= low < high <= point_count

  claim span.spelling(low).less(span.spelling(high))

  if high < point_count {
    letters_ascend(low, high, point_letters)
    less_after(span.prefix, letters_of(low, point_letters), letters_of(high, point_letters))
  } else {
    if low > 0 { letters_make_key(low, point_letters) }
    less_past(letters_of(low, point_letters), "~", 0)
    less_after(span.prefix, letters_of(low, point_letters), "~")
  }
}

proof fn gaps_fit(width: Int, rank: Int, count: Int) {
  require 0 <= rank < count < width

  spec gap = width / (count + 1)
  claim 1 <= gap <= gap * (rank + 1) <= width - gap

  quotient_bound(width, count + 1, 1)
  mul_monotonic(rank + 2, count + 1, gap)
  mul_monotonic(1, rank + 1, gap)
}

proof fn rounds_nearby(point: Int, unit: Int) {
  require point >= 0, unit >= 1

  claim point - unit / 2 <= (point + unit / 2) / unit * unit <= point + unit / 2
}
