// Puts the outcome of a replay into words.
import unicode
import ./backlog { CardId }
import ./comparison { Cost, Mismatch, Outcome }
import ./scripts { Script }

// Each squad's final board, with the cards' keys.
pub fn boards(script: Script, outcome: Outcome) -> Text {
  var text = ""
  width = outcome.backlog.longest_key().size
  for at, squad in script.squads {
    text.add("Squad {squad.name}\n")
    for row in outcome.backlog.rows {
      if outcome.shown[at].has(row.card) {
        text.add("  {row.key.pad_end(width)}  {script.cards[row.card].name}\n")
      }
    }

    text.add("\n")
  }

  text
}

pub fn summary(script: Script, outcome: Outcome) -> Text {
  // It begins with a line for each mismatch.
  claim outcome.mismatches
    .flat_map(mismatch => "{mismatch_line(script, mismatch)}\n".bytes)
    .is_prefix_of(result.bytes)

  var text = ""
  for mismatch in outcome.mismatches { text.add("{mismatch_line(script, mismatch)}\n") }

  cards = script.cards.size.with_noun("card", "cards")
  squads = script.squads.size.with_noun("squad", "squads")
  drags = script.steps.count(step => step.action is :drag(_, _, _)).with_noun("drag", "drags")
  text + """
    {cards}, {squads}, {drags}
    Boards compared: {outcome.boards_compared.with_commas()}
    Mismatches: {outcome.mismatches.size.with_commas()}

    {cost_table(outcome.position_cost, outcome.key_cost, outcome.backlog.rows.size)}
    Whole-list renumberings in Go: {outcome.full_renumberings.with_commas()}
    Letters in the longest key: {outcome.longest_key_ever} at most, {outcome.backlog.longest_key().size} at the end

    """
}

fn mismatch_line(script: Script, mismatch: Mismatch) -> Text {
  operation = match mismatch.after {
    :migration => "the first keys were given"
    :drag(line_number) => "the drag on line {line_number}"
    :spread(line_number) => "the renumbering at line {line_number}"
  }

  finding = match mismatch.finding {
    :boards_differ(difference) => {
      by_position = card_name(script, difference.by_position)
      by_key = card_name(script, difference.by_key)
      "row {difference.row + 1} has {by_position} by position and {by_key} by key"
    }
    :drag_refused(reason) => "Go refused it: {reason}"
  }

  "Mismatch after {operation}: squad {script.squads[mismatch.squad].name}, {finding}"
}

fn card_name(script: Script, card: CardId?) -> Text {
  id = card else return "no card"
  script.cards.get(id)?.name else "unknown card {id}"
}

fn cost_table(positions: Cost, keys: Cost, card_count: Size) -> Text {
  rows: List<List<Text>> = [
    ["Records rewritten", "Positions", "Keys"],
    cost_row("to give the first keys", 0, card_count),
    cost_row("by drags", positions.by_drags, keys.by_drags),
    cost_row("by renumbering", positions.by_renumbering, keys.by_renumbering),
    cost_row("in all", total(positions), card_count + total(keys)),
    cost_row("most in one drag or turn", positions.most_at_once, keys.most_at_once),
  ]
  unicode.format_table(rows, [:left, :right, :right])
}

fn total(cost: Cost) -> Int { cost.by_drags + cost.by_renumbering }

fn cost_row(title: Str, positions: Int, keys: Int) -> List<Text> {
  ["  {title}", positions.with_commas(), keys.with_commas()]
}
