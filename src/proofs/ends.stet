// Why a step toward an end gives a key beyond its neighbor's, and why there are enough steps.
part of spans

spec fn digit_at(key: [u8], at: Int) -> Int {
  if key.get(at) is some(letter) and 'a' <= letter <= 'z' { Int(letter) - 'a' } else { 0 }
}

// The number that a key's first `size` letters stand for.
spec fn number_of(key: [u8], size: Int) -> Int {
  decreases size

  claim result >= 0
  claim if size >= 0 { result < base.power(size) }

  if size <= 0 or key.size == 0 { return 0 }
  digit_at(key, 0) * base.power(size - 1) + number_of(key[1..], size - 1)
}

proof fn one_more_letter(key: [u8], size: Int) {
  require size >= 0
  decreases size

  claim number_of(key, size + 1) == number_of(key, size) * base + digit_at(key, size)

  if size > 0 and key.size > 0 { one_more_letter(key[1..], size - 1) }
}

proof fn numbers_ascend(low: [u8], high: [u8], size: Int) {
  require is_letters(low), is_letters(high)
  decreases size

  claim if number_of(low, size) < number_of(high, size) { low.less(high) }

  if size > 0 and low.size > 0 and high.size > 0 { numbers_ascend(low[1..], high[1..], size - 1) }
}

proof fn reads_letters(point: Int, places: Int, size: Int) {
  require 0 <= size <= places, 0 <= point < base.power(places)
  decreases size

  spec number = number_of(letters_of(point, places), size)
  claim 0 <= point - number * base.power(places - size) < base.power(places - size)

  if size > 0 and point > 0 {
    power_of_sum(base, size - 1, places - size)
    reads_letters(point % base.power(places - 1), places - 1, size - 1)
  }
}

proof fn spells_number(number: Int, size: Int) {
  require 0 <= size <= point_letters, 0 < number < base.power(size)

  spec point = number * base.power(point_letters - size)
  spec key = letters_of(point, point_letters)
  claim 0 < point < point_count
  claim is_letters(key) and key.last() is some('b'..='z')
  claim number_of(key, size) == number and key.size <= size

  letters_make_key(point, point_letters)
  round_is_short(point, point_letters, point_letters - size)
  reads_letters(point, point_letters, size)
}

// A key between two others is no nearer to an end than one of them is.
pub proof fn steps_between(low: [u8], key: [u8], high: [u8], size: Int) {
  require is_letters(low), is_letters(key), is_letters(high), low.less(key), key.less(high)

  claim steps_left(key, size) >= min(steps_left(low, size), steps_left(high, size))

  numbers_ascend(key, low, size)
  numbers_ascend(high, key, size)
}

// When the backlog grows, the steps get smaller, so a key has at least as many left.
pub proof fn steps_grow(key: [u8], size: Int, larger: Int) {
  require 0 <= size <= larger
  decreases larger

  claim steps_left(key, size) <= steps_left(key, larger)

  if size < larger {
    steps_grow(key, size, larger - 1)
    one_more_letter(key, larger - 1)
  }
}

pub proof fn middle_key_leaves_room(count: Size) {
  claim steps_left("n", step_letters(count)) >= promised_drops(count)

  // Two letters give it 337 steps, and three give it 8,787.
  steps_grow("n", if count < 30 { 2 } else { 3 }, step_letters(count))
}

// Three quarters of a gap between first keys hold all the promised steps.
proof fn gap_holds_steps(count: Size, size: Int) {
  require 1 <= count <= 1 << 48, 2 <= size <= point_letters
  require size == point_letters or count <= Int(3).power(size - 1)

  claim 4 * (promised_drops(count) + 1) * base.power(point_letters - size)
    <= 3 * (point_count / (count + 1))
}

proof fn point_has_steps(point: Int, size: Int, steps: Int) {
  require 1 <= size <= point_letters, steps >= 0

  spec margin = (steps + 1) * base.power(point_letters - size)

  require margin <= point <= point_count - margin

  claim steps_left(letters_of(point, point_letters), size) >= steps

  power_of_sum(base, size, point_letters - size)
  reads_letters(point, point_letters, size)
}

pub proof fn first_key_leaves_room(rank: Size, count: Size) {
  require rank < count <= 1 << 48

  spec all_keys = Span.under("")
  spec key = all_keys.target(rank, count)
  claim steps_left(key, step_letters(count)) >= promised_drops(count)
  claim key.size < short_size(count)

  gap_holds_steps(count, step_letters(count))
  point_has_steps(all_keys.even_point(rank, count), step_letters(count), promised_drops(count))
  fits_under(all_keys, count, short_size(count) - 2, short_size(count) - 1)
  parts_fit(all_keys, rank, count, short_size(count) - 1)
}
