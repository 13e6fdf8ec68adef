// Package legacy is the older backlog, which orders its cards by integer positions.
//
// A dragged card takes the position halfway between its new neighbors. When no integer is left
// between them, the whole list is renumbered.
package legacy

import (
	"fmt"
	"slices"
)

// gap is the distance between the positions of a list that has just been numbered.
const gap = 1024

type card struct {
	id       int
	labels   []string
	position int64
}

// A Filter shows the cards that have every required label and no excluded one.
type Filter struct {
	Required []string
	Excluded []string
}

func (f Filter) shows(c card) bool {
	has := func(label string) bool { return slices.Contains(c.labels, label) }
	lacks := func(label string) bool { return !has(label) }
	return !slices.ContainsFunc(f.Required, lacks) && !slices.ContainsFunc(f.Excluded, has)
}

// A Side says whether a card is dropped above or below another.
type Side int

const (
	Before Side = iota
	After
)

// Writes is what the drags have cost.
type Writes struct {
	Dragged      int // Records rewritten because their card moved.
	Renumbered   int // Records rewritten by renumbering.
	Renumberings int // Times that the whole list was renumbered.
}

// A Backlog is the one list that all squads share. Its zero value is an empty list.
type Backlog struct {
	cards  []card // Sorted by position, as a database's index would be.
	writes Writes
}

// Add puts a new card at the bottom, and returns its id. Ids count up from 0.
func (b *Backlog) Add(labels []string) int {
	id := len(b.cards)
	position, _ := b.freePosition(id) // There is always room at the bottom.
	b.cards = append(b.cards, card{id, slices.Clone(labels), position})
	return id
}

// View returns the ids of the cards that the filter shows, from the top down.
func (b *Backlog) View(filter Filter) []int {
	ids := make([]int, 0, len(b.cards))
	for _, c := range b.cards {
		if filter.shows(c) {
			ids = append(ids, c.id)
		}
	}
	return ids
}

// Writes returns what the drags have cost so far.
func (b *Backlog) Writes() Writes { return b.writes }

// Drag puts a card right beside the anchor. The filter has to show both. A card that is dropped
// where it already appears stays put, so that it doesn't pass any hidden cards.
func (b *Backlog) Drag(filter Filter, id int, side Side, anchor int) error {
	view := b.View(filter)
	for _, needed := range []int{id, anchor} {
		if !slices.Contains(view, needed) {
			return notShown(needed)
		}
	}

	row, dropRow := slices.Index(view, id), side.slotAt(slices.Index(view, anchor))
	if dropRow != row && dropRow != row+1 {
		b.move(b.indexOf(id), side.slotAt(b.indexOf(anchor)))
	}
	return nil
}

// DragToTop puts a card right above the first one that the filter shows.
func (b *Backlog) DragToTop(filter Filter, id int) error {
	view := b.View(filter)
	if len(view) == 0 {
		return notShown(id)
	}
	return b.Drag(filter, id, Before, view[0])
}

// DragToBottom puts a card right below the last one that the filter shows.
func (b *Backlog) DragToBottom(filter Filter, id int) error {
	view := b.View(filter)
	if len(view) == 0 {
		return notShown(id)
	}
	return b.Drag(filter, id, After, view[len(view)-1])
}

func notShown(id int) error { return fmt.Errorf("card %d isn't on this board", id) }

// slotAt returns the slot on this side of an index. Slot n is the space just above index n.
func (s Side) slotAt(index int) int {
	if s == After {
		return index + 1
	}
	return index
}

func (b *Backlog) indexOf(id int) int {
	return slices.IndexFunc(b.cards, func(c card) bool { return c.id == id })
}

// freePosition returns a position for a card in the slot, or false if there is no gap left.
func (b *Backlog) freePosition(slot int) (int64, bool) {
	var above int64
	if slot > 0 {
		above = b.cards[slot-1].position
	}
	if slot == len(b.cards) {
		return above + gap, true
	}
	room := b.cards[slot].position - above
	return above + room/2, room > 1
}

func (b *Backlog) move(index, slot int) {
	position, found := b.freePosition(slot)
	if !found {
		b.renumber()
		position, _ = b.freePosition(slot)
	}

	// The position alone decides where the card goes, so a wrong one would show on the boards.
	moved := b.cards[index]
	moved.position = position
	b.cards = slices.Delete(b.cards, index, index+1)
	next := slices.IndexFunc(b.cards, func(c card) bool { return c.position > position })
	if next < 0 {
		next = len(b.cards)
	}
	b.cards = slices.Insert(b.cards, next, moved)
	b.writes.Dragged++
}

func (b *Backlog) renumber() {
	for i := range b.cards {
		b.cards[i].position = int64(i+1) * gap
	}
	b.writes.Renumbered += len(b.cards)
	b.writes.Renumberings++
}
