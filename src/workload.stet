// Makes up a script, in which squads with overlapping boards drag cards around.
import cli
import random

pub type Percent = Int where 0 <= it <= 100

pub data Workload {
  cards: Size = 500,       // how many cards the backlog has
  squads: Size = 4,        // how many squads share it, of which the first sees every card
  drags: Size = 5000,      // how many drags they make in all
  crowding: Percent = 50,  // the percentage of a squad's drags that land on its favorite spot
  seed: Int = 1,           // the same seed gives the same script
} where cards >= 1 and squads >= 1, "--cards and --squads must be at least 1"

Workload is cli.Cli

type Dragger { name: Text, cards: List<Int>, favorite_place: Text }

// Passes each line of the script to `add`.
pub fn Workload.write<E>(self, add: fn(Str) fails E) {
  var rng = random.new(@seed)
  var boards = List.filled(@squads, List<Int>())
  for card in 1..=@cards {
    is_done = rng.below(10) == 0
    var labels = if is_done { " done" } else { "" }
    boards[0].push(card)
    for area in 1..@squads {
      if rng.below(3) > 0 { continue }
      labels.add(" area{area}")
      if not is_done { boards[area].push(card) }
    }

    add("card c{card}{labels}\n")
  }

  var draggers = List<Dragger>()
  for area, cards in boards {
    name = "squad{area}"
    add(if area == 0 { "squad {name}\n" } else { "squad {name} area{area} -done\n" })
    if not cards.is_empty() {
      draggers.push(Dragger { name, cards, favorite_place: any_place(cards, edit rng) })
    }
  }

  for _ in 0..@drags {
    squad = draggers[rng.below(draggers.size)]
    is_favorite = rng.below(100) < @crowding
    place = if is_favorite { squad.favorite_place } else { any_place(squad.cards, edit rng) }
    add("drag {squad.name} {any_card(squad.cards, edit rng)} {place}\n")
  }
}

fn any_card(cards: [Int], edit rng: random.Rng) -> Text { "c{cards[rng.below(cards.size)]}" }

fn any_place(cards: [Int], edit rng: random.Rng) -> Text {
  match rng.below(10) {
    0 => "top"
    1 => "bottom"
    2..=5 => "before {any_card(cards, edit rng)}"
    else => "after {any_card(cards, edit rng)}"
  }
}
