// Keys for cards that are sent to the backlog's ends. Going halfway to the end would add a letter
// every few drops, so each drop takes one small step.
part of spans

pub table End | step: Int {
  top         | -1
  bottom      | 1
}

type EndKeySize = Int where 1 <= it <= point_letters

// How many letters an end drop's key may have. It's less than the short size, so that a key between
// two such keys is still short.
pub fn end_key_size(card_count: Size) -> EndKeySize {
  min(short_size(card_count) - 1, point_letters)
}

// The size by which steps are counted. There are two cards by the time that one takes a step.
pub spec fn step_letters(card_count: Size) -> Int { end_key_size(max(card_count, 2)) }

// How many steps there are from a key to the nearer end.
pub spec fn steps_left(key: [u8], size: Int) -> Int {
  min(number_of(key, size), base.power(size) - number_of(key, size)) - 1
}

// How many end drops the first keys must leave steps for. The proof stops at a trillion cards,
// since a point has only twelve letters.
pub spec fn promised_drops(card_count: Int) -> Int {
  if card_count > 1_000_000_000_000 { return 0 }
  if card_count < 30 { 100 } else { 5000 }
}

// Counts a key's first `size` letters one step toward an end. Returns none if no step is left.
pub fn step_toward(end: End, key: OrderKey, size: EndKeySize) -> OrderKey? {
  claim if result is some(stepped) {
    if end is :top { stepped < key } else { key < stepped }
  }

  claim if result is some(stepped) { stepped.size <= size }
  claim if steps_left(key, size) > 0 {
    result is some(stepped) and steps_left(stepped, size) >= steps_left(key, size) - 1
  }

  claim never panics
  claim terminates

  number = leading_number(key, size) + end.step
  if number <= 0 or number >= base.pow(size) { return none }
  proof spells_number(number, size)
  stepped = Span.under("").text_at(number * base.pow(point_letters - size))
  proof numbers_ascend(key, stepped, size)
  proof numbers_ascend(stepped, key, size)
  stepped
}

// Reads a key's first `size` letters as a number. A shorter key is padded with zeros.
fn leading_number(key: OrderKey, size: EndKeySize) -> Int {
  claim result == number_of(key, size)
  claim never panics
  claim terminates

  var number = 0
  for at in 0..size {
    invariant number == number_of(key, at)

    proof one_more_letter(key, at)
    proof power_grows_with_exponent(base, at, point_letters)
    number = number * base + Int(key.get(at) else 'a') - 'a'
  }

  number
}
