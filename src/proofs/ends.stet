// Why a step toward an end gives a key beyond its neighbor's.
part of spans

spec fn digit_at(key: [u8], at: Int) -> Int {
  if key.get(at) is some(letter) and 'a' <= letter <= 'z' { Int(letter) - 'a' } else { 0 }
}

// The number that a key's first `size` letters stand for.
spec fn number_of(key: [u8], size: Int) -> Int {
  decreases size

  claim result >= 0
  claim if size >= 0 { result < base.power(size) }

  if size <= 0 or key.size == 0 { return 0 }
  digit_at(key, 0) * base.power(size - 1) + number_of(key[1..], size - 1)
}

proof fn one_more_letter(key: [u8], size: Int) {
  require size >= 0
  decreases size

  claim number_of(key, size + 1) == number_of(key, size) * base + digit_at(key, size)

  if size > 0 and key.size > 0 { one_more_letter(key[1..], size - 1) }
}

proof fn numbers_ascend(low: [u8], high: [u8], size: Int) {
  require is_letters(low), is_letters(high)
  decreases size

  claim if number_of(low, size) < number_of(high, size) { low.less(high) }

  if size > 0 and low.size > 0 and high.size > 0 { numbers_ascend(low[1..], high[1..], size - 1) }
}

proof fn reads_letters(point: Int, places: Int, size: Int) {
  require 0 <= size <= places, 0 <= point < base.power(places)
  decreases size

  spec number = number_of(letters_of(point, places), size)
  claim 0 <= point - number * base.power(places - size) < base.power(places - size)

  if size > 0 and point > 0 {
    power_of_sum(base, size - 1, places - size)
    reads_letters(point % base.power(places - 1), places - 1, size - 1)
  }
}

proof fn spells_number(number: Int, size: Int) {
  require 0 <= size <= point_letters, 0 < number < base.power(size)

  spec point = number * base.power(point_letters - size)
  spec key = letters_of(point, point_letters)
  claim 0 < point < point_count
  claim is_letters(key) and key.last() is some('b'..='z')
  claim number_of(key, size) == number

  power_of_sum(base, size, point_letters - size)
  letters_make_key(point, point_letters)
  reads_letters(point, point_letters, size)
}
