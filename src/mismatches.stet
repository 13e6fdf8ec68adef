// The ways in which the two backlogs can disagree, and how each is put into words.
import ./backlog { CardId }
import ./scripts { Script }

// The operation that came just before a comparison.
pub type Operation =
  | migration
  | drag(line_number: Size)
  | change(line_number: Size)
  | spread(line_number: Size)

// The first row at which two boards differ. A card is none if its board has ended.
pub data Difference { row: Size, by_position: CardId?, by_key: CardId? }

// A script only has valid steps, so Go is wrong to refuse one, even if the boards still agree.
pub type Finding = boards_differ(Difference) | refused(reason: Text)

// There's no squad if Go refused to delete, restore or relabel a card.
pub data Mismatch { after: Operation, squad: Size?, finding: Finding }

pub fn Mismatch.line(self, script: Script) -> Text {
  operation = match @after {
    :migration => "the first keys were given"
    :drag(line_number) => "the drag on line {line_number}"
    :change(line_number) => "the change on line {line_number}"
    :spread(line_number) => "the renumbering at line {line_number}"
  }

  finding = match @finding {
    :boards_differ(difference) => {
      by_position = card_name(script, difference.by_position)
      by_key = card_name(script, difference.by_key)
      "row {difference.row + 1} has {by_position} by position and {by_key} by key"
    }
    :refused(reason) => "Go refused it: {reason}"
  }

  squad = if @squad is some(index) { "squad {script.squads[index].name}, " } else { "" }
  "Mismatch after {operation}: {squad}{finding}\n"
}

fn card_name(script: Script, card: CardId?) -> Text {
  id = card else return "no card"
  script.card_name(id)
}
