// The terms that the old backlog and the new one share.

// Cards are numbered from 0, in the order in which they were added. No number is used twice.
pub type CardId = Size

// A squad sees the cards that have every required label and no excluded one.
pub data Filter { required: List<Text> = [], excluded: List<Text> = [] }

// Where a card is dropped, on the board of the squad that drags it.
pub type Place = top | bottom | before(CardId) | after(CardId)

// Adds a label to a card, or removes it.
pub data LabelEdit { label: Text, is_removal: Bool = false }

pub fn Filter.shows(self, labels: [Text]) -> Bool {
  @required.all(label => labels.has(label)) and not @excluded.any(label => labels.has(label))
}

expect Filter {}.shows([])
expect Filter { required: ["web"], excluded: ["done"] }.shows(["bug", "web"])
expect not Filter { required: ["web"], excluded: ["done"] }.shows(["done", "web"])
expect not Filter { required: ["web", "bug"] }.shows(["web"])
