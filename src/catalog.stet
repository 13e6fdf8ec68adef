// Which cards exist, and which of them each squad sees. Go works the same out for itself.
import ./backlog { CardId, Filter, LabelEdit }

pub type Catalog {
  pub readonly labels: List<List<Text>?>,         // Each card's labels, or none while it's deleted.
  pub readonly deleted: Map<CardId, List<Text>>,  // The labels that each deleted card had.
  pub readonly filters: List<Filter>,             // Each squad's filter.
  pub readonly shown: List<Set<CardId>>,          // The cards that each squad sees.
}
  // Each squad sees exactly the cards that exist and match its filter.
  claim @shown.size == @filters.size and every squad, filter in @filters {
    every card: CardId { @shown[squad].has(card) == matches(@labels, card, filter) }
  }
  // A deleted card comes back only by `restore`, and its number is never used again.
  claim every method except [restore] {
    @labels.size >= old @labels.size and every card, labels in old @labels {
      if labels is none { @labels[card] is none }
    }
  }
  // What's kept of a deleted card doesn't change while it's gone.
  claim every card: CardId {
    @deleted.has(card) == (card < @labels.size and @labels[card] is none)
  }
  claim every method {
    every card, labels in old @deleted { @has(card) or @deleted.get(card) == labels }
  }

pub spec fn matches(labels: [List<Text>?], card: CardId, filter: Filter) -> Bool {
  card < labels.size and labels[card] is some(current) and filter.shows(current)
}

pub fn Catalog.new() -> Catalog {
  Catalog { labels: [], deleted: Map(), filters: [], shown: [] }
}

pub fn Catalog.has(self, card: CardId) -> Bool { card < @labels.size and @labels[card] is not none }

// Whether there's one more card, with these labels, and the others are as they were.
pub spec fn Catalog.is_added_to(self, earlier: Catalog, labels: [Text]) -> Bool {
  card = earlier.labels.size
  @labels.size == card + 1
    and @labels[..card] == earlier.labels
    and @labels[card] is some(added)
    and added == labels
}

pub fn Catalog.add_card(edit self, labels: [Text]) -> CardId {
  claim result == old @labels.size and @is_added_to(old self, labels)
  claim @filters == old @filters

  card = @labels.size
  @labels.push(labels)
  for squad, filter in @filters {
    if filter.shows(labels) { @shown[squad].add(card) }
  }

  card
}

// Adds a card with the labels that the squad's filter requires, and those that are listed.
pub fn Catalog.create(edit self, squad: Size, listed: [Text]) -> CardId {
  @add_card(@filters[squad].required + listed)
}

// Whether the labels that a card had are kept, for when it's restored.
pub spec fn Catalog.remembers(self, earlier: Catalog, card: CardId) -> Bool {
  earlier.labels.get(card) is some(some(had)) and @deleted.get(card) == had
}

pub fn Catalog.delete(edit self, card: CardId) {
  claim @labels == (old @labels).with_item_at(card, none) and @filters == old @filters
  claim @remembers(old self, card)

  @deleted[card] = @labels[card].take() else panic("card {card} was deleted")
  for edit cards in @shown { cards.swap_remove(card) }
}

// Whether a deleted card is back with the labels that were kept, and the others are as they were.
pub spec fn Catalog.is_restored(self, earlier: Catalog, card: CardId) -> Bool {
  earlier.deleted.get(card) is some(had)
    and card < earlier.labels.size
    and @labels == earlier.labels.with_item_at(card, had)
}

pub fn Catalog.restore(edit self, card: CardId) {
  claim @is_restored(old self, card) and @filters == old @filters

  labels = @deleted.swap_remove(card) else panic("card {card} isn't deleted")
  for squad, filter in @filters {
    if filter.shows(labels) { @shown[squad].add(card) }
  }

  @labels[card] = labels
}

// Whether one card's labels have had these edits, and the other cards are as they were.
pub spec fn Catalog.is_relabeled(self, earlier: Catalog, card: CardId, edits: [LabelEdit]) -> Bool {
  earlier.labels.get(card) is some(some(had))
    and @labels.get(card) is some(some(now))
    and @labels == earlier.labels.with_item_at(card, now)
    and every label: Text { now.has(label) == has_label_after(had, edits, label) }
}

pub fn Catalog.relabel(edit self, card: CardId, edits: [LabelEdit]) {
  claim @is_relabeled(old self, card, edits) and @filters == old @filters

  labels = edited(@labels[card] else panic("card {card} was deleted"), edits)
  for squad, filter in @filters {
    if filter.shows(labels) { @shown[squad].add(card) } else { @shown[squad].swap_remove(card) }
  }

  @labels[card] = labels
}

// The last edit that names a label decides whether the card has it.
spec fn has_label_after(labels: [Text], edits: [LabelEdit], label: Text) -> Bool {
  last = edits.last() else return labels.has(label)
  if last.label == label { return not last.is_removal }
  has_label_after(labels, edits[..edits.size - 1], label)
}

fn edited(labels: [Text], edits: [LabelEdit]) -> List<Text> {
  claim every label: Text { result.has(label) == has_label_after(labels, edits, label) }

  var kept = copy labels
  for change in edits {
    kept.retain(label => label != change.label)
    if not change.is_removal { kept.push(change.label) }
  }

  kept
}

pub fn Catalog.add_squad(edit self, filter: Filter) {
  claim @filters == old @filters + [filter] and @labels == old @labels

  @shown.push(@cards_shown(filter))
  @filters.push(filter)
}

pub fn Catalog.set_filter(edit self, squad: Size, filter: Filter) {
  claim @filters == (old @filters).with_item_at(squad, filter) and @labels == old @labels

  @shown[squad] = @cards_shown(filter)
  @filters[squad] = filter
}

fn Catalog.cards_shown(self, filter: Filter) -> Set<CardId> {
  claim every card: CardId { result.has(card) == matches(@labels, card, filter) }

  var shown = Set<CardId>()
  for card, labels in @labels {
    if labels is some(current) and filter.shows(current) { shown.add(card) }
  }

  shown
}
