// Which cards exist, and which of them each squad sees. Go works the same out for itself.
import ./backlog { CardId, Filter, LabelEdit }

pub type Catalog {
  pub readonly labels: List<List<Text>?>,  // Each card's labels, or none once it's deleted.
  pub readonly filters: List<Filter>,      // Each squad's filter.
  pub readonly shown: List<Set<CardId>>,   // The cards that each squad sees.
}
  // Each squad sees exactly the cards that exist and match its filter.
  claim @shown.size == @filters.size and every squad, filter in @filters {
    every card: CardId { @shown[squad].has(card) == matches(@labels, card, filter) }
  }
  // A deleted card never comes back, and its number is never used again.
  claim every method {
    @labels.size >= old @labels.size and every card, labels in old @labels {
      if labels is none { @labels[card] is none }
    }
  }

pub spec fn matches(labels: [List<Text>?], card: CardId, filter: Filter) -> Bool {
  card < labels.size and labels[card] is some(current) and filter.shows(current)
}

pub fn Catalog.new() -> Catalog { Catalog { labels: [], filters: [], shown: [] } }

pub fn Catalog.has(self, card: CardId) -> Bool { card < @labels.size and @labels[card] is not none }

pub fn Catalog.add_card(edit self, labels: [Text]) -> CardId {
  claim result == old @labels.size and @labels.size == result + 1
  claim @labels[..result] == old @labels and @labels[result] == labels
  claim @filters == old @filters

  card = @labels.size
  @labels.push(labels)
  for squad, filter in @filters {
    if filter.shows(labels) { @shown[squad].add(card) }
  }

  card
}

// Adds a card with the labels that the squad's filter requires, and those that are listed.
pub fn Catalog.create(edit self, squad: Size, listed: [Text]) -> CardId {
  claim @labels[result] == @filters[squad].required + listed

  @add_card(@filters[squad].required + listed)
}

pub fn Catalog.delete(edit self, card: CardId) {
  claim @labels == (old @labels).with_item_at(card, none) and @filters == old @filters

  @labels[card] = none
  for edit cards in @shown { cards.swap_remove(card) }
}

pub fn Catalog.relabel(edit self, card: CardId, edits: [LabelEdit]) {
  claim (old @labels)[card] is some(earlier)
    and @labels == (old @labels).with_item_at(card, edited(earlier, edits))
  claim @filters == old @filters

  labels = edited(@labels[card] else panic("card {card} was deleted"), edits)
  for squad, filter in @filters {
    if filter.shows(labels) { @shown[squad].add(card) } else { @shown[squad].swap_remove(card) }
  }

  @labels[card] = labels
}

fn edited(labels: [Text], edits: [LabelEdit]) -> List<Text> {
  var kept = copy labels
  for change in edits {
    kept.retain(label => label != change.label)
    if not change.is_removal { kept.push(change.label) }
  }

  kept
}

pub fn Catalog.add_squad(edit self, filter: Filter) {
  claim @filters == old @filters + [filter] and @labels == old @labels

  @shown.push(@cards_shown(filter))
  @filters.push(filter)
}

pub fn Catalog.set_filter(edit self, squad: Size, filter: Filter) {
  claim @filters == (old @filters).with_item_at(squad, filter) and @labels == old @labels

  @shown[squad] = @cards_shown(filter)
  @filters[squad] = filter
}

fn Catalog.cards_shown(self, filter: Filter) -> Set<CardId> {
  claim every card: CardId { result.has(card) == matches(@labels, card, filter) }

  var shown = Set<CardId>()
  for card, labels in @labels {
    if labels is some(current) and filter.shows(current) { shown.add(card) }
  }

  shown
}
