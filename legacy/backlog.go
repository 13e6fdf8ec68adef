// Package legacy is the older backlog, which orders its cards by integer positions.
//
// A dragged or created card takes the position halfway between its new neighbors. When no integer
// is left between them, the whole list is renumbered. A deleted card holds no position against the
// others, but keeps its place among them, so that it can be restored there.
package legacy

import (
	"container/list"
	"fmt"
	"slices"
	"sort"
)

// gap is the distance between the positions of a list that has just been numbered.
const gap = 1024

type card struct {
	id       int
	labels   []string
	position int64
	entry    *list.Element // In the backlog's lineup.
}

// A Filter shows the cards that have every required label and no excluded one.
type Filter struct {
	Required []string
	Excluded []string
}

func (f Filter) shows(c card) bool {
	has := func(label string) bool { return slices.Contains(c.labels, label) }
	lacks := func(label string) bool { return !has(label) }
	return !slices.ContainsFunc(f.Required, lacks) && !slices.ContainsFunc(f.Excluded, has)
}

// A LabelEdit adds a label to a card, or removes it.
type LabelEdit struct {
	Label     string
	IsRemoval bool
}

// Writes is what the drags and the created cards have cost.
type Writes struct {
	Dragged      int // Records rewritten because their card moved.
	Created      int // Records written because their card was created or restored.
	Renumbered   int // Records rewritten by renumbering.
	Renumberings int // Times that the whole list was renumbered.
}

// A Backlog is the one list that all squads share. Its zero value is an empty list.
type Backlog struct {
	cards   []card       // Sorted by position, as a database's index would be.
	deleted map[int]card // Each as it was when it was deleted.
	lineup  lineup       // The order that all the cards would have if deleting only hid one.
	nextID  int          // Every id below this is taken, even if its card was deleted.
	writes  Writes
}

// Add puts a new card at the bottom, and returns its id. Ids count up from 0.
func (b *Backlog) Add(labels []string) int {
	id := b.nextID
	b.nextID++
	b.cards = append(b.cards, b.settle(card{id: id, labels: slices.Clone(labels)}, b.lastSpot()))
	return id
}

// View returns the ids of the cards that the filter shows, from the top down.
func (b *Backlog) View(filter Filter) []int {
	ids := make([]int, 0, len(b.cards))
	for _, c := range b.cards {
		if filter.shows(c) {
			ids = append(ids, c.id)
		}
	}
	return ids
}

// Writes returns what the drags and the created cards have cost so far.
func (b *Backlog) Writes() Writes { return b.writes }

// Drag moves a card to a place on the filter's board, which has to show it and any anchor. A card
// that is dropped where it already appears stays put, so that it doesn't pass any hidden cards.
func (b *Backlog) Drag(filter Filter, id int, place Place) error {
	view := b.View(filter)
	row := slices.Index(view, id)
	if row < 0 {
		return notShown(id)
	}
	target, err := b.spotFor(filter, place)
	if err != nil {
		return err
	}

	dropRow := target.side.slotAt(slices.Index(view, target.anchorID))
	if dropRow != row && dropRow != row+1 {
		b.move(b.indexOf(id), target)
	}
	return nil
}

// Create makes a card at a place on the filter's board, with the given labels and those that the
// filter requires. The filter has to show it and any anchor, and the id has to be above all earlier
// ones.
func (b *Backlog) Create(filter Filter, id int, place Place, labels []string) error {
	target, err := b.spotFor(filter, place)
	if err != nil {
		return err
	}
	if id < b.nextID {
		return fmt.Errorf("id %d is taken", id)
	}
	created := card{id: id, labels: slices.Concat(filter.Required, labels)}
	if !filter.shows(created) {
		return fmt.Errorf("card %d wouldn't be on this board", id)
	}

	b.insert(b.settle(created, target))
	b.nextID = id + 1
	b.writes.Created++
	return nil
}

// Delete removes a card, until it is restored.
func (b *Backlog) Delete(id int) error {
	index := b.indexOf(id)
	if index < 0 {
		return notFound(id)
	}
	if b.deleted == nil {
		b.deleted = map[int]card{}
	}
	b.deleted[id] = b.cards[index]
	b.cards = slices.Delete(b.cards, index, index+1)
	return nil
}

// Restore brings a deleted card back to where it would be had it only been hidden. It gets its old
// position, unless that is no longer between its neighbors'.
func (b *Backlog) Restore(id int) error {
	restored, found := b.deleted[id]
	if !found {
		return fmt.Errorf("card %d isn't deleted", id)
	}

	if slot := b.slotOf(restored); !b.fits(slot, restored.position) {
		restored.position = b.makeRoom(slot)
	}
	b.insert(restored)
	delete(b.deleted, id)
	b.writes.Created++
	return nil
}

// Relabel edits a card's labels, from the first edit to the last. The card keeps its position.
func (b *Backlog) Relabel(id int, edits []LabelEdit) error {
	index := b.indexOf(id)
	if index < 0 {
		return notFound(id)
	}

	c := &b.cards[index]
	for _, edit := range edits {
		c.labels = slices.DeleteFunc(c.labels, func(label string) bool { return label == edit.Label })
		if !edit.IsRemoval {
			c.labels = append(c.labels, edit.Label)
		}
	}
	return nil
}

func notFound(id int) error { return fmt.Errorf("card %d isn't in the backlog", id) }

func notShown(id int) error { return fmt.Errorf("card %d isn't on this board", id) }

func (b *Backlog) indexOf(id int) int {
	return slices.IndexFunc(b.cards, func(c card) bool { return c.id == id })
}

// slotOf returns a deleted card's slot.
func (b *Backlog) slotOf(gone card) int {
	return sort.Search(len(b.cards), func(i int) bool { return isAbove(gone.entry, b.cards[i].entry) })
}

// fits reports whether a position is strictly between those on each side of the slot.
func (b *Backlog) fits(slot int, position int64) bool {
	return (slot == 0 || b.cards[slot-1].position < position) &&
		(slot == len(b.cards) || position < b.cards[slot].position)
}

// freePosition returns a position for a card in the slot, or false if there is no gap left.
func (b *Backlog) freePosition(slot int) (int64, bool) {
	var low int64
	if slot > 0 {
		low = b.cards[slot-1].position
	}
	if slot == len(b.cards) {
		return low + gap, true
	}
	room := b.cards[slot].position - low
	return low + room/2, room > 1
}

// makeRoom returns a position for a card in the slot, and renumbers first if it has to.
func (b *Backlog) makeRoom(slot int) int64 {
	position, found := b.freePosition(slot)
	if !found {
		b.renumber()
		position, _ = b.freePosition(slot)
	}
	return position
}

// settle returns the card with a position and a new entry in the lineup, both at the spot.
func (b *Backlog) settle(c card, at spot) card {
	c.position = b.makeRoom(at.slot)
	c.entry = b.lineup.add(at.side, at.anchorEntry)
	return c
}

func (b *Backlog) move(index int, to spot) {
	moved := b.settle(b.cards[index], to)
	b.lineup.remove(b.cards[index].entry)
	b.cards = slices.Delete(b.cards, index, index+1)
	b.insert(moved)
	b.writes.Dragged++
}

// insert goes by the card's position alone, so a wrong one would show on the boards.
func (b *Backlog) insert(placed card) {
	next := slices.IndexFunc(b.cards, func(c card) bool { return c.position > placed.position })
	if next < 0 {
		next = len(b.cards)
	}
	b.cards = slices.Insert(b.cards, next, placed)
}

func (b *Backlog) renumber() {
	for i := range b.cards {
		b.cards[i].position = int64(i+1) * gap
	}
	b.writes.Renumbered += len(b.cards)
	b.writes.Renumberings++
}
