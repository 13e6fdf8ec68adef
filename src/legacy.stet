// The older backlog, which is the Go package in legacy/. legacy.go answers the port.
import glue
import ./backlog { CardId, Filter, LabelEdit, Place }

pub foreign type OldBacklog

// The records rewritten so far for each reason, and how often the whole list was renumbered.
pub data Writes { dragged: Size, created: Size = 0, renumbered: Size, renumberings: Size }

pub port Legacy {
  OldBacklog.new() -> OldBacklog
  OldBacklog.add(edit self, labels: [Text]) -> CardId
  OldBacklog.drag(edit self, filter: Filter, card: CardId, place: Place) fails glue.LibraryError

  // The caller numbers the card, so that one refusal doesn't put later cards' numbers out of step.
  OldBacklog.create(edit self, filter: Filter, card: CardId, place: Place, labels: [Text])
    fails glue.LibraryError

  OldBacklog.delete(edit self, card: CardId) fails glue.LibraryError
  OldBacklog.restore(edit self, card: CardId) fails glue.LibraryError
  OldBacklog.relabel(edit self, card: CardId, edits: [LabelEdit]) fails glue.LibraryError
  OldBacklog.view(self, filter: Filter) readonly -> List<CardId>
  OldBacklog.writes(self) readonly -> Writes
}
