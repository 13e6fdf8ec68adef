import ./comparison
import ./legacy { Legacy, Writes }
import ./scripts

fn Workload.script(self) -> Text {
  var text = ""
  @write(line => text.add(line))
  text
}

test "the seed decides the script" {
  small = Workload { cards: 10, drags: 10 }
  expect small.script() == small.script()
  expect small.script() != Workload { ..small, seed: 2 }.script()
}

type FewCards = Int where 1 <= it <= 30
type FewSquads = Int where 1 <= it <= 4
type Pace = Int where 0 <= it <= 3

test "Go and the keys agree on any made-up script" (
  cards: FewCards,
  squads: FewSquads,
  crowding: Percent,
  seed: Int,
  pace: Pace,
) {
  script = scripts.parse(Workload { cards, squads, drags: 80, crowding, seed }.script())
  expect (script.cards.size, script.squads.size, script.steps.size) == (cards, squads, 80)

  outcome = comparison.replay(script, pace)
  expect outcome.mismatches == []
  expect outcome.tally.key_cost.by_drags == outcome.tally.position_cost.by_drags
  expect outcome.tally.key_cost.most_at_once <= max(pace, 1)

  // The costs that were added up drag by drag are Go's own totals.
  expect Legacy.writes.calls.last()?.result == Writes {
    dragged: outcome.tally.position_cost.by_drags,
    renumbered: outcome.tally.position_cost.by_renumbering,
    renumberings: outcome.tally.full_renumberings,
  }
}

test "they agree while both renumber often, and the keys cost fewer writes" {
  script = scripts.parse(Workload { cards: 150, drags: 1500, crowding: 90 }.script())
  outcome = comparison.replay(script, each(1, 8))
  expect outcome.mismatches == []
  expect 500
    < outcome.tally.key_cost.by_renumbering
    < outcome.tally.position_cost.by_renumbering / 2
}

test "crowding is the share of a squad's drags that land on one spot" {
  // A tenth of the other drags go to the top, and a tenth to the bottom.
  (crowding, least, most) = each((0, 70, 130), (50, 450, 600), (100, 1000, 1000))
  var drops = Map<Text, Int>()
  for line in Workload { cards: 100, squads: 1, drags: 1000, crowding }.script().lines() {
    if line.starts_with("drag") { drops.increment(line.words().list()[3..].join(" ")) }
  }

  expect drops.values().max() is some(busiest) and least <= busiest <= most
}

type FewLines = Int where 0 <= it <= 120

test "a made-up script has the changes asked for, and both backlogs play it alike" (
  cards: FewCards,
  squads: FewSquads,
  drags: FewLines,
  changes: FewLines,
  crowding: Percent,
  seed: Int,
  pace: Pace,
) {
  text = Workload { cards, squads, drags, changes, crowding, seed }.script()
  counts = ["create ", "delete ", "label ", "filter "].map(word => text.count(word))
  expect counts.sum() == changes and counts.count(count => count > 0) == min(changes, 4)
  expect text.count("drag ") == drags

  outcome = comparison.replay(scripts.parse(text), pace)
  expect outcome.mismatches == []
  expect outcome.backlog.rows.size == cards + counts[0] - counts[1]
  expect outcome.catalog.shown[0].size == outcome.backlog.rows.size
  expect outcome.tally.key_cost.by_new_cards == counts[0]
  expect outcome.tally.position_cost.by_new_cards == counts[0]
  expect outcome.tally.key_cost.by_drags == outcome.tally.position_cost.by_drags
}

test "changes are spread among the drags" {
  steps = scripts.parse(Workload { cards: 1, drags: 900, changes: 900 }.script()).steps
  for third in steps.chunks(600) {
    expect 250 < third.count(step => step.action.is_change()) < 350
  }
}

test "a script without changes is the one that earlier versions made" {
  expect Workload { cards: 5, squads: 3, drags: 6, seed: 3 }.script() == """
    card c1 area2
    card c2
    card c3
    card c4
    card c5
    squad squad0
    squad squad1 area1 -done
    squad squad2 area2 -done
    drag squad0 c3 after c4
    drag squad2 c1 bottom
    drag squad2 c1 after c1
    drag squad0 c5 after c2
    drag squad2 c1 bottom
    drag squad0 c2 bottom

    """
}
