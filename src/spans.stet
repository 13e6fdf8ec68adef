// Ranges of keys, and where the cards in one would be if they were evenly spaced.
import ./order_keys { OrderKey }

const base = 26

// A point stands for the twelve letters that follow a prefix, read as one number.
const point_count = base.pow(12)
type Point = Int where 0 <= it <= point_count

// The keys that lie strictly between two points under a prefix.
pub type Span { pub readonly prefix: Text, low: Point, high: Point } where low < high

// All the keys that begin with the prefix and are longer than it.
pub fn Span.under(prefix: Str) -> Span { Span { prefix, low: 0, high: point_count } }

// Text that sorts just before all of the span's keys.
pub fn Span.start(self) -> Text { @text_at(@low) }

// Text that sorts just after all of the span's keys. A tilde follows every letter.
pub fn Span.end(self) -> Text {
  if @high == point_count { "{@prefix}~" } else { @text_at(@high) }
}

pub fn Span.has_room_for(self, count: Size) -> Bool { count < @high - @low }

// The key for one of `count` evenly spaced cards. The first has rank 0.
pub fn Span.even_key(self, rank: Size, count: Size) -> OrderKey {
  @text_at(@even_point(rank, count))
}

// The parts of the span that are before and after `even_key(rank, count)`.
pub fn Span.split(self, rank: Size, count: Size) -> (Span, Span) {
  point = @even_point(rank, count)
  (Span { ..self, high: point }, Span { ..self, low: point })
}

fn Span.even_point(self, rank: Size, count: Size) -> Point {
  require rank < count and @has_room_for(count)

  gap = (@high - @low) / (count + 1)

  // A round point makes a short key. Rounding moves it by a quarter of the gap at most.
  var unit = 1
  while 2 * unit * base <= gap { unit *= base }
  (@low + gap * (rank + 1) + unit / 2) / unit * unit
}

fn Span.text_at(self, point: Point) -> Text {
  var text = @prefix, rest: Int = point, unit = point_count
  while rest > 0 {
    unit /= base
    text.push('a' + u8(rest / unit))
    rest %= unit
  }

  text
}
