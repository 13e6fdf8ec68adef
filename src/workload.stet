// Makes up a script, in which squads with overlapping boards drag cards around and change them.
import cli
import random
import ./backlog { CardId, Filter, LabelEdit, Place }
import ./catalog { Catalog }

pub type Percent = Int where 0 <= it <= 100

pub data Workload {
  cards: Size = 500,       // how many cards the backlog has
  squads: Size = 4,        // how many squads share it, of which the first sees every card
  drags: Size = 5000,      // how many drags they make in all
  changes: Size = 0,       // how many create, delete, label and filter lines are mixed in
  crowding: Percent = 50,  // the percentage of a squad's drags that land on its favorite spot
  seed: Int = 1,           // the same seed gives the same script
} where cards >= 1 and squads >= 1, "--cards and --squads must be at least 1"

Workload is cli.Cli

type ChangeKind = create | delete | label | filter

// Passes each line of the script to `add`.
pub fn Workload.write<E>(self, add: fn(Str) fails E) {
  var generator = Generator { rng: random.new(@seed) }
  for _ in 0..@cards { add(generator.card(@squads)) }
  for squad in 0..@squads { add(generator.squad(squad)) }
  generator.choose_favorites()

  var changed = 0
  for lines_left in reverse 1..=@drags + @changes {
    if changed < @changes and generator.rng.below(lines_left) < @changes - changed {
      // The first four are one of each kind.
      kind = ChangeKind.all.get(changed) else ChangeKind.all[generator.rng.below(4)]
      add(generator.change(kind))
      changed += 1
    } else {
      add(generator.drag(@crowding))
    }
  }
}

// Makes up one line at a time, and keeps track of what it does, so that the next is valid too.
type Generator {
  rng: random.Rng,
  catalog: Catalog = Catalog(),
  favorites: Map<Size, Place> = Map(),  // The favorite spot of each squad that has cards to drag.
}

fn Generator.card(edit self, squads: Size) -> Text {
  var labels = List<Text>()
  if @rng.below(10) == 0 { labels.push("done") }
  for area in 1..squads {
    if @rng.below(3) == 0 { labels.push("area{area}") }
  }

  "card {card_name(@catalog.add_card(labels))}{terms(labels)}\n"
}

fn Generator.squad(edit self, squad: Size) -> Text {
  filter = if squad == 0 {
    Filter {}
  } else {
    Filter { required: ["area{squad}"], excluded: ["done"] }
  }

  @catalog.add_squad(filter)
  "squad squad{squad}{filter_terms(filter)}\n"
}

// A squad keeps its favorite spot for as long as that's on its board.
fn Generator.choose_favorites(edit self) {
  @favorites.retain((squad, place) => match place {
    :top | :bottom => not @catalog.shown[squad].is_empty()
    :before(anchor) | :after(anchor) => @catalog.shown[squad].has(anchor)
  })

  for squad, cards in @catalog.shown {
    if not cards.is_empty() and not @favorites.has(squad) {
      @favorites[squad] = any_place(cards, edit @rng)
    }
  }
}

fn Generator.drag(edit self, crowding: Percent) -> Text {
  squad = @favorites.key_at(@rng.below(@favorites.size))
  cards = @catalog.shown[squad]
  place = if @rng.below(100) < crowding { @favorites[squad] } else { any_place(cards, edit @rng) }
  "drag squad{squad} {card_name(any_card(cards, edit @rng))} {place_words(place)}\n"
}

// The last card is never deleted and the first squad sees every card, so a drag is always possible.
fn Generator.change(edit self, kind: ChangeKind) -> Text {
  line = match kind {
    :delete if @catalog.shown[0].size > 1 => @delete()
    :create | :delete => @create()
    :label => @label()
    :filter => @filter()
  }

  @choose_favorites()
  line
}

fn Generator.create(edit self) -> Text {
  squad = @rng.below(@catalog.filters.size)
  cards = @catalog.shown[squad]
  place = if cards.is_empty() { Place.top } else { any_place(cards, edit @rng) }
  label = @any_label()
  filter = @catalog.filters[squad]
  listed: List<Text> = if filter.required.has(label) or filter.excluded.has(label) {
    []
  } else {
    [label]
  }

  card = @catalog.create(squad, listed)
  "create squad{squad} {card_name(card)} {place_words(place)}{terms(listed)}\n"
}

fn Generator.delete(edit self) -> Text {
  card = any_card(@catalog.shown[0], edit @rng)
  @catalog.delete(card)
  "delete {card_name(card)}\n"
}

fn Generator.label(edit self) -> Text {
  card = any_card(@catalog.shown[0], edit @rng)
  count = 1 + @rng.below(3)
  edits =
    List.filled_by(count, _ => LabelEdit { label: @any_label(), is_removal: @rng.below(2) == 0 })
  @catalog.relabel(card, edits)
  words = edits.map(change => if change.is_removal { "-{change.label}" } else { change.label })
  "label {card_name(card)}{terms(words)}\n"
}

fn Generator.filter(edit self) -> Text {
  squads = @catalog.filters.size
  if squads == 1 { return "filter squad0\n" }

  squad = 1 + @rng.below(squads - 1)
  var filter = Filter {}
  if @rng.below(4) > 0 { filter.required.push("area{1 + @rng.below(squads - 1)}") }
  if @rng.below(4) > 0 { filter.excluded.push("done") }
  @catalog.set_filter(squad, filter)
  "filter squad{squad}{filter_terms(filter)}\n"
}

fn Generator.any_label(edit self) -> Text {
  area = @rng.below(@catalog.filters.size)
  if area == 0 { "done" } else { "area{area}" }
}

fn any_card(cards: Set<CardId>, edit rng: random.Rng) -> CardId {
  cards.key_at(rng.below(cards.size))
}

fn any_place(cards: Set<CardId>, edit rng: random.Rng) -> Place {
  match rng.below(10) {
    0 => :top
    1 => :bottom
    2..=5 => :before(any_card(cards, edit rng))
    else => :after(any_card(cards, edit rng))
  }
}

fn card_name(card: CardId) -> Text { "c{card + 1}" }

fn place_words(place: Place) -> Text {
  match place {
    :top => "top"
    :bottom => "bottom"
    :before(anchor) => "before {card_name(anchor)}"
    :after(anchor) => "after {card_name(anchor)}"
  }
}

// Puts a space and the sign before each label.
fn terms(labels: [Text], sign: Str = "") -> Text { labels.map(label => " {sign}{label}").join("") }

fn filter_terms(filter: Filter) -> Text { terms(filter.required) + terms(filter.excluded, "-") }
