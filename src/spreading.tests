import random

// A backlog, with a plain list of the same cards that knows nothing of keys.
type Trial {
  backlog: KeyedBacklog,
  spreader: Spreader,
  everything: Set<CardId>,
  model: List<CardId>,
  most_cards: Size,
}

fn Trial.new(card_count: Size) -> Trial {
  model = List.filled_by(card_count, card => CardId(card))
  Trial {
    backlog: KeyedBacklog.from_order(model),
    spreader: Spreader(),
    everything: Set.of(model),
    model,
    most_cards: card_count,
  }
}

fn Trial.move(edit self, from: Int, to: Int) {
  card = @model.remove(from)
  _ = @backlog.drag(@everything, card, if to == 0 { :top } else { :after(@model[to - 1]) })
  @model.insert(to, card)
  expect @backlog.view(@everything) == @model
}

fn Trial.create(edit self, to: Int) {
  card = @everything.size
  _ = @backlog.create(@everything, card, if to == 0 { :top } else { :after(@model[to - 1]) })
  @everything.add(card)
  @model.insert(to, card)
  @most_cards = max(@most_cards, @model.size)
  expect @backlog.view(@everything) == @model
}

fn Trial.delete(edit self, at: Int) {
  // The card stays in `everything`, so it would be seen if it came back.
  @backlog.delete(@model.remove(at))
  expect @backlog.view(@everything) == @model
}

fn Trial.restore(edit self, card: CardId, to: Int) {
  _ = @backlog.restore(card)
  @model.insert(to, card)
  @most_cards = max(@most_cards, @model.size)
  expect @backlog.view(@everything) == @model
}

// Makes long keys. At the top each card goes halfway, as it would if the steps had run out.
fn Trial.pile_up(edit self, to: Int, drops: Int) {
  for _ in 0..drops {
    @move(@model.size - 1, to)
    if to == 0 {
      expect @backlog.rekey(0, order_keys.between(none, @backlog.rows[1].key))
    }
  }
}

fn Trial.spread(edit self, allowance: Size) -> Size {
  rewritten = @spreader.spread(edit @backlog, allowance)
  expect @backlog.view(@everything) == @model
  rewritten
}

fn Trial.longest(self) -> Int { @backlog.rows.map(row => row.key.size).max() else 0 }

// Renumbering has to come to an end by itself, even at one key in each turn. Returns the turns.
fn Trial.settle(edit self) -> Int {
  var turns = 0
  while @spread(1) == 1 {
    turns += 1
    expect turns <= 4 * @model.size
  }

  expect @longest() <= short_size(@most_cards)
  turns
}

test "short keys are left alone" {
  var trial = Trial(each(0, 1, 2, 500))
  expect trial.spread(100) == 0
}

test "one crowded spot is mended without touching the rest of the list" {
  var trial = Trial(1000)
  trial.pile_up(400, 40)
  before = trial.backlog.rows
  expect trial.longest() > 9

  expect trial.spread(1000) > 0
  expect trial.longest() <= 9
  expect trial.backlog.rows[..400] == before[..400] and trial.backlog.rows[440..] == before[440..]
}

test "any drag can interrupt renumbering after any write" {
  var trial = Trial(8)
  trial.pile_up(each(0, 4), 60)
  _ = trial.spread(each(0..8))
  for from in 0..8 {
    for to in 0..8 {
      var interrupted = copy trial
      interrupted.move(from, to)
      _ = interrupted.settle()
    }
  }
}

test "a card can be created anywhere after any write of a renumbering" {
  // The tenth card raises the short size.
  cards = each(8, 9)
  var trial = Trial(cards)
  trial.pile_up(each(0, 4), 60)
  _ = trial.spread(each(0..8))
  for to in 0..=cards {
    var interrupted = copy trial
    interrupted.create(to)
    _ = interrupted.settle()
  }
}

test "any run of cards can be deleted after any write of a renumbering" {
  var trial = Trial(8)
  trial.pile_up(each(0, 4), 60)
  _ = trial.spread(each(0..8))
  for first in 0..8 {
    for count in 1..=8 - first {
      var interrupted = copy trial
      for _ in 0..count { interrupted.delete(first) }
      _ = interrupted.settle()
    }
  }
}

test "any run of deleted cards can be restored after any write of a renumbering" {
  var trial = Trial(8)
  trial.pile_up(each(0, 4), 60)
  writes = each(0..8)
  for first in 0..8 {
    for count in 1..=8 - first {
      var interrupted = copy trial
      for _ in 0..count { interrupted.delete(first) }
      _ = interrupted.spread(writes)
      for card in reverse trial.model[first..first + count] { interrupted.restore(card, first) }
      _ = interrupted.settle()
      expect interrupted.model == trial.model
    }
  }
}

test "deleting cards makes no key long" {
  var trial = Trial(30)
  while trial.longest() < short_size(30) { trial.pile_up(1, 1) }
  for _ in 0..28 { trial.delete(2) }
  expect trial.longest() > short_size(2)
  expect trial.spread(100) == 0
}

test "a span that has no room for its cards gives way to a new one" {
  var trial = Trial(8), span = Span.under("")
  trial.pile_up(0, 100)
  while span.has_room_for(8) { span = span.split(0, 8).0 }
  expect trial.backlog.rows_in(span) == (0, 8)

  trial.spreader.pending.push(span)
  _ = trial.settle()
}

type Index = Int where 0 <= it < 12
type Few = Int where 0 <= it <= 5
type Step = move(Index, Index) | pile_up(Index) | spread(Few)

test "drags and turns in any order agree with a plain list" (steps: List<Step>) {
  var trial = Trial(12)
  for step in steps {
    match step {
      :move(from, to) => trial.move(from, to)
      :pile_up(to) => trial.pile_up(to, 25)
      :spread(allowance) => _ = trial.spread(allowance)
    }
  }

  // One turn with no real limit does what many turns of one write would, and counts the same.
  var at_once = copy trial
  expect at_once.spread(1 << 48) == trial.settle()
  expect at_once.backlog.rows == trial.backlog.rows
}

test "keys stay near their short size while every drag lands on one spot" {
  var trial = Trial(500), rng = random.new(1)
  spot = each(0, 1, 250)
  for _ in 0..2000 {
    trial.move(rng.below(500), spot)
    expect trial.longest() <= short_size(500) + 5
    _ = trial.spread(8)
  }
}

test "once the drags stop, a long key isn't shortened by halves" {
  var trial = Trial(12)
  trial.pile_up(0, 25)
  _ = trial.spread(1)
  trial.move(0, 10)
  trial.move(0, 9)
  for _ in 0..2 {
    _ = trial.spread(0)
    trial.pile_up(0, 25)
  }

  _ = trial.settle()
}

test "interruptions don't queue the same cards again and again" {
  var trial = Trial(12)
  for allowance in [1, 0, 0, 0] {
    trial.pile_up(0, 25)
    _ = trial.spread(allowance)
  }

  trial.pile_up(0, 25)
  _ = trial.settle()
}

// Sends the card at one end to the other, and returns the size of its new key.
fn Trial.send_to(edit self, end: spans.End) -> Int {
  last = @model.size - 1
  to = if end is :top { 0 } else { last }
  @move(last - to, to)
  @backlog.rows[to].key.size
}

// A backlog has the least room at its ends when its size is a power of 3.
test "the first end drops start no renumbering, and leave room between all neighbors" {
  (cards, drops) = each((2, 100), (3, 100), (9, 100), (29, 100), (30, 5000), (81, 5000))
  percent_to_top = each(0, 50, 100)
  var trial = Trial(cards), rng = random.new(1)
  for _ in 0..drops {
    end: spans.End = if rng.below(100) < percent_to_top { :top } else { :bottom }
    expect trial.send_to(end) <= short_size(cards)
    expect trial.spread(8) == 0

    rows = trial.backlog.rows
    for at in 1..cards {
      expect order_keys.between(rows[at - 1].key, rows[at].key).size <= short_size(cards)
    }
  }
}

test "the first cards that are created at the ends start no renumbering" {
  (cards, drops) = each((0, 100), (1, 100), (2, 100), (29, 100), (30, 5000))
  (percent_to_top, growth) = (each(0, 50, 100), each(1, 100))
  var trial = Trial(cards), rng = random.new(1)
  for _ in 0..drops {
    is_top = rng.below(100) < percent_to_top
    if trial.model.size == cards + growth {
      trial.delete(if is_top { trial.model.size - 1 } else { 0 })
    }

    trial.create(if is_top { 0 } else { trial.model.size })
    expect trial.longest() < short_size(trial.most_cards)
    expect trial.spread(8) == 0
  }
}

test "the first cards that are restored at the ends start no renumbering" {
  (cards, drops) = each((3, 100), (29, 100), (30, 5000))
  (end, outermost) = each((spans.End.top, 0), (spans.End.bottom, cards - 1))
  var trial = Trial(cards)
  _ = trial.send_to(end)
  for _ in 1..drops / 2 {
    // Another card takes the deleted one's key, so restoring it takes a step.
    deleted = trial.backlog.rows[outermost]
    trial.delete(outermost)
    _ = trial.send_to(end)
    expect trial.backlog.rows.any(row => row.key == deleted.key)

    trial.restore(deleted.card, outermost)
    expect trial.longest() < short_size(cards)
    expect trial.spread(8) == 0
  }
}

test "an end drop gets a short key after other drags have crowded that end" {
  var trial = Trial(30)
  (end, outermost, beside) = each((spans.End.top, 0, 1), (spans.End.bottom, 29, 28))
  for _ in 0..each(5, 20, 60) { trial.move(15, beside) }
  trial.move(outermost, 15)
  expect trial.send_to(end) <= short_size(30)
}

test "end drops still land once the steps have run out, with or without renumbering" {
  var trial = Trial(3)
  (end, pace) = (each(spans.End.all), each(0, 1, 8))
  var longest = 0
  for _ in 0..400 {
    longest = max(longest, trial.send_to(end))
    _ = trial.spread(pace)
  }

  expect longest > short_size(3)
  _ = trial.settle()
}

test "keys stay near their short size when a large backlog's steps run out" {
  var trial = Trial(500), rng = random.new(1), rewritten = 0
  trial.pile_up(0, 40)
  _ = trial.settle()

  // Some 550 steps are left. They pack most cards into one span, which takes about 60 turns.
  for _ in 0..2000 {
    trial.move(rng.below(500), 0)
    expect trial.longest() <= short_size(500) + 6
    rewritten += trial.spread(8)
  }

  expect 0 < rewritten < 1000
}
