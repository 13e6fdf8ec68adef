// Puts the outcome of a replay into words.
import unicode
import ./comparison { Outcome }
import ./scripts { Script, Update }
import ./tally { Cost }

// Each squad's final board, with the cards' keys.
pub fn boards(script: Script, outcome: Outcome) -> Text {
  var text = ""
  width = outcome.backlog.longest_key().size
  for at, squad in script.squads {
    text.add("Squad {squad.name}\n")
    for row in outcome.backlog.rows {
      if outcome.catalog.shown[at].has(row.card) {
        text.add("  {row.key.pad_end(width)}  {script.card_name(row.card)}\n")
      }
    }

    text.add("\n")
  }

  text
}

pub fn summary(script: Script, outcome: Outcome) -> Text {
  cards = script.cards.size.with_noun("card", "cards")
  squads = script.squads.size.with_noun("squad", "squads")
  updates =
    script.steps.filter_map(step => if step.action is :update(update) { update } else { none })
  drags = updates.count(update => update is :drag(_, _, _)).with_noun("drag", "drags")
  has_changes = script.steps.any(step => step.action.is_change())
  tally = outcome.tally
  var heading = "{cards}, {squads}, {drags}"
  if has_changes { heading.add("\n{change_counts(updates)}") }

  """
    {heading}
    Boards compared: {outcome.boards_compared.with_commas()}
    Mismatches: {outcome.mismatches.size.with_commas()}

    {cost_table(tally.position_cost, tally.key_cost, script.cards.size, has_changes)}
    Whole-list renumberings in Go: {tally.full_renumberings.with_commas()}
    Letters in the longest key: {tally.longest_key_ever} at most, {outcome.backlog.longest_key().size} at the end

    """
}

fn change_counts(updates: [Update]) -> Text {
  created = updates.count(update => update is :create(_, _, _)).with_commas()
  deleted = updates.count(update => update is :delete(_)).with_commas()
  relabeled = updates.count(update => update is :label(_, _)).with_commas()
  filters = updates.count(update => update is :filter(_, _)).with_commas()
  restored = updates.count(update => update is :restore(_))
  ending = if restored > 0 { ", restored: {restored.with_commas()}" } else { "" }
  "Created: {created}, deleted: {deleted}, relabeled: {relabeled}, filters changed: {filters}{ending}"
}

fn cost_table(positions: Cost, keys: Cost, card_count: Size, has_changes: Bool) -> Text {
  var rows: List<List<Text>> = [
    ["Records rewritten", "Positions", "Keys"],
    cost_row("to give the first keys", 0, card_count),
    cost_row("by drags", positions.by_drags, keys.by_drags),
  ]
  if has_changes {
    rows.push(cost_row("by new cards", positions.by_new_cards, keys.by_new_cards))
  }

  rows.extend([
    cost_row("by renumbering", positions.by_renumbering, keys.by_renumbering),
    cost_row("in all", total(positions), card_count + total(keys)),
    cost_row("most in one drag or turn", positions.most_at_once, keys.most_at_once),
  ])
  unicode.format_table(rows, [:left, :right, :right])
}

fn total(cost: Cost) -> Int { cost.by_drags + cost.by_new_cards + cost.by_renumbering }

fn cost_row(title: Str, positions: Int, keys: Int) -> List<Text> {
  ["  {title}", positions.with_commas(), keys.with_commas()]
}
