// Ranges of keys, and where the cards in one would be if they were evenly spaced.
part ends, proofs/ends, proofs/spans

import ./order_keys { OrderKey, is_letters, short_size }

const base = 26

// A point stands for the twelve letters that follow a prefix, read as one number.
const point_letters = 12
const point_count = base.pow(point_letters)
type Point = Int where 0 <= it <= point_count

// The keys that lie strictly between two points under a prefix.
pub type Span { pub readonly prefix: Text, low: Point, high: Point } where low < high
  claim is_letters(@prefix)

// All the keys that begin with the prefix and are longer than it.
pub fn Span.under(prefix: Str) -> Span {
  proved require is_letters(prefix)

  claim result.prefix == prefix and result.is_whole()

  Span { prefix, low: 0, high: point_count }
}

pub spec fn Span.is_whole(self) -> Bool { @low == 0 and @high == point_count }

// The bounds that `start` and `end` return.
pub spec fn Span.lower(self) -> [u8] { @spelling(@low) }
pub spec fn Span.upper(self) -> [u8] { @spelling(@high) }

pub spec fn Span.holds(self, key: [u8]) -> Bool { @lower().less(key) and key.less(@upper()) }

pub proof fn holds_longer_key(span: Span, key: [u8]) {
  require span.is_whole(), is_letters(key)
  require span.prefix.size < key.size, key[..span.prefix.size] == span.prefix.bytes

  claim span.holds(key)

  less_past(span.lower(), key, span.prefix.size)
}

pub proof fn bounds_ascend(span: Span) {
  claim span.lower().less(span.upper())

  spellings_ascend(span, span.low, span.high)
}

// The key that `even_key` returns.
pub spec fn Span.target(self, rank: Size, count: Size) -> [u8] {
  if rank < count and @has_room_for(count) { @spelling(@even_point(rank, count)) } else { [] }
}

// Text that sorts just before all of the span's keys.
pub fn Span.start(self) -> Text {
  claim result.bytes == @lower()

  @text_at(@low)
}

// Text that sorts just after all of the span's keys. A tilde follows every letter.
pub fn Span.end(self) -> Text {
  claim result.bytes == @upper()

  if @high == point_count { "{@prefix}~" } else { @text_at(@high) }
}

// How many points lie inside the span.
pub spec fn Span.room(self) -> Int {
  claim result >= 0

  @high - @low - 1
}

pub fn Span.has_room_for(self, count: Size) -> Bool { count < @high - @low }

// Whether this many cards get keys of at most `size` letters, in whatever order they're placed.
pub spec fn Span.fits(self, count: Int, size: Int) -> Bool {
  claim if result and count >= 0 { count <= @room() }

  size > @prefix.size and is_roomy(@low, @high, count, base.power(@spare_places(size)))
}

// The key for one of `count` evenly spaced cards. The first has rank 0.
pub fn Span.even_key(self, rank: Size, count: Size) -> OrderKey {
  require rank < count and @has_room_for(count)

  claim result.bytes == @target(rank, count)
  claim @lower().less(result) and result.bytes.less(@upper())
  claim never panics
  claim terminates

  point = @even_point(rank, count)
  proof letters_make_key(point, point_letters)
  proof spellings_ascend(self, @low, point)
  proof spellings_ascend(self, point, @high)
  @text_at(point)
}

// Evenly spaced keys are in the order of their ranks, so no two are the same.
pub proof fn even_keys_ascend(span: Span, rank: Size, count: Size) {
  require rank + 1 < count, span.has_room_for(count)

  claim span.target(rank, count).less(span.target(rank + 1, count))

  spellings_ascend(span, span.even_point(rank, count), span.even_point(rank + 1, count))
}

// If the cards fit, the one that's placed gets a short key, and those on each side of it still fit.
pub proof fn parts_fit(span: Span, rank: Size, count: Size, size: Int) {
  require rank < count, span.has_room_for(count), span.fits(count, size)

  claim span.target(rank, count).size <= size
  claim span.split(rank, count).0.fits(rank, size)
  claim span.split(rank, count).1.fits(count - rank - 1, size)

  point = span.even_point(rank, count)
  rounding_leaves_room(span.low, span.high, rank, count, span.spare_places(size), point)
  round_is_short(point, point_letters, span.spare_places(size))
}

// Each letter after a prefix fits three times as many cards.
pub proof fn fits_under(span: Span, count: Int, letters: Int, size: Int) {
  require span.is_whole(), 0 <= count <= min(Int(3).power(letters), 1 << 48)
  require span.prefix.size + max(letters, 1) <= size

  claim span.fits(count, size)

  used = min(size - span.prefix.size, point_letters)
  power_of_sum(base, used, point_letters - used)
  if used < point_letters { power_grows_with_exponent(3, max(letters, 0), used) }
}

// The parts of the span that are before and after `even_key(rank, count)`.
pub fn Span.split(self, rank: Size, count: Size) -> (Span, Span) {
  require rank < count and @has_room_for(count)

  claim result.0.lower() == @lower() and result.0.upper() == @target(rank, count)
  claim result.1.lower() == @target(rank, count) and result.1.upper() == @upper()
  claim result.0.room() + 1 + result.1.room() == @room()
  claim never panics
  claim terminates

  point = @even_point(rank, count)
  (Span { ..self, high: point }, Span { ..self, low: point })
}

fn Span.even_point(self, rank: Size, count: Size) -> Point {
  require rank < count and @has_room_for(count)

  // It's within a quarter of a gap of the exact point.
  spec exact_gap = (@high - @low) / (count + 1)
  claim -exact_gap <= 4 * (result - @low - exact_gap * (rank + 1)) <= exact_gap
  claim @low < result < @high
  claim result == rounded(@low + exact_gap * (rank + 1), base.power(round_places(exact_gap)))
  claim never panics
  claim terminates

  gap = (@high - @low) / (count + 1)

  // The exact point is at least a whole gap from each end.
  proof gaps_fit(@high - @low, rank, count)

  // A round point makes a short key. Rounding moves it by a quarter of the gap at most.
  var unit = 1
  spec var places = 0
  while 2 * unit * base <= gap {
    // The unit is the weight of one letter, and is at most half of the gap once it has grown.
    invariant 0 <= places and unit == base.power(places) and (unit == 1 or 2 * unit <= gap)
    decreases gap - unit

    spec places += 1
    unit *= base
  }

  proof finds_round_places(gap, places)
  (@low + gap * (rank + 1) + unit / 2) / unit * unit
}

fn Span.text_at(self, point: Point) -> Text {
  require point < point_count

  claim result.bytes == @spelling(point)
  claim never panics
  claim terminates

  var text = @prefix, rest: Int = point, unit = point_count
  spec var places = point_letters
  while rest > 0 {
    invariant 0 <= places and unit == base.power(places) and 0 <= rest < unit
    invariant text.bytes + letters_of(rest, places) == @spelling(point)
    decreases places

    spec places -= 1
    unit /= base
    text.push('a' + u8(rest / unit))
    rest %= unit
  }

  text
}
