// Text keys that put cards in order. A key reads as a fraction in base 26, where "a" is 0 and "z"
// is 25, so plain text comparison sorts them.

// A key never ends in "a", because nothing would fit between "n" and "na", or before "a".
pub type OrderKey = Text where is_key(it)

fn is_key(letters: [u8]) -> Bool {
  letters.last() is some('b'..='z') and letters.all(letter => letter is 'a'..='z')
}

pub spec fn is_letters(text: [u8]) -> Bool {
  every letter in text { 'a' <= letter <= 'z' }
}

const past_z: u8 = 'z' + 1

// Returns a short key about halfway between two others. A missing one stands for the list's end.
pub fn between(low: OrderKey?, high: OrderKey?) -> OrderKey {
  require if low is some(above) and high is some(below) { above < below }

  claim if low is some(above) { above < result }
  claim if high is some(below) { result < below }
  claim if low is none and high is none { result == "n" }
  claim result.size <= max(low?.size else 0, high?.size else 0) + 1

  // There is always room.
  claim never panics
  claim terminates

  midpoint(low else "", high else "")
}

// An empty bound is no bound.
fn midpoint(low: Str, high: Str) -> OrderKey {
  proved require low.is_empty() or is_key(low)
  proved require high.is_empty() or (is_key(high) and low < high)

  claim low < result
  claim high.is_empty() or result < high
  claim if low.is_empty() and high.is_empty() { result == "n" }
  claim result.size <= max(low.size, high.size) + 1
  claim never panics
  claim terminates

  var key = "", is_below_high = high.is_empty()
  spec var fork = 0  // The last place at which the key was compared with `high`.
  loop {
    // So far, the key has copied the letters of `low`.
    invariant every at in 0..min(key.size, low.size) { key[at] == low[at] }
    invariant if not is_below_high { key.size < high.size and key.bytes == high.bytes[..key.size] }
    invariant if is_below_high and not high.is_empty() {
      0 <= fork < min(key.size, high.size)
        and key[fork] < high[fork]
        and key.bytes[..fork] == high.bytes[..fork]
    }

    decreases max(low.size, high.size) - key.size

    floor = low.get(key.size) else 'a'
    ceiling = if is_below_high { past_z } else { high[key.size] }
    spec fork = if is_below_high { fork } else { key.size }
    prove if not is_below_high and key.size < low.size { floor <= ceiling } by {
      less_past(low, high, key.size)
    }

    if ceiling - floor > 1 {
      key.push(floor + (ceiling - floor) / 2)
      return key
    }

    key.push(floor)
    is_below_high = floor < ceiling
  }
}

// Keys are left alone until one has more letters than this.
pub fn short_size(card_count: Size) -> Int {
  // This is 2 + log₃(cards), rounded up.
  claim result >= 2 and card_count <= Int(3).power(result - 2)
  claim result == 2 or Int(3).power(result - 3) < card_count

  letters_for(card_count) + 2
}

pub proof fn short_size_grows(fewer: Size, more: Size) {
  require fewer <= more

  claim short_size(fewer) <= short_size(more)

  if short_size(more) < short_size(fewer) {
    power_grows_with_exponent(3, short_size(more) - 2, short_size(fewer) - 3)
  }
}

// A letter could tell 26 cards apart. Counting on only 3 leaves room for later drops.
pub fn letters_for(card_count: Size) -> Int {
  claim 0 <= result <= 3 * card_count and card_count <= Int(3).power(result)
  claim result == 0 or Int(3).power(result - 1) < card_count
  claim never panics
  claim terminates

  var letters = 0, capacity = 1
  while capacity < card_count {
    capacity *= 3
    letters += 1
  }

  letters
}
