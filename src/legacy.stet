// The older backlog, which is the Go package in legacy/. legacy.go answers the port.
import glue
import ./backlog { CardId, Filter, Place }

pub foreign type OldBacklog

// The records rewritten so far for each reason, and how often the whole list was renumbered.
pub data Writes { dragged: Size, renumbered: Size, renumberings: Size }

pub port Legacy {
  OldBacklog.new() -> OldBacklog
  OldBacklog.add(edit self, labels: [Text]) -> CardId
  OldBacklog.drag(edit self, filter: Filter, card: CardId, place: Place) fails glue.LibraryError
  OldBacklog.view(self, filter: Filter) readonly -> List<CardId>
  OldBacklog.writes(self) readonly -> Writes
}
