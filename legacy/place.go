package legacy

import (
	"container/list"
	"slices"
)

// A side says whether a card is dropped above or below another.
type side int

const (
	above side = iota
	below
)

// slotAt returns the slot on this side of an index. Slot n is the space just above index n.
func (s side) slotAt(index int) int {
	if s == below {
		return index + 1
	}
	return index
}

// A Place is where a card is dropped on a board.
type Place struct {
	side   side
	isEnd  bool // The anchor is then the board's first or last card.
	anchor int
}

// Top is right above a board's first card.
func Top() Place { return Place{side: above, isEnd: true} }

// Bottom is right below a board's last card.
func Bottom() Place { return Place{side: below, isEnd: true} }

// Before is right above the anchor.
func Before(anchor int) Place { return Place{side: above, anchor: anchor} }

// After is right below the anchor.
func After(anchor int) Place { return Place{side: below, anchor: anchor} }

// A spot is where a card lands in the whole backlog, both among the cards and in the lineup.
type spot struct {
	slot        int
	side        side
	anchorID    int
	anchorEntry *list.Element // It is nil if the card goes last of all, beside no anchor.
}

func (b *Backlog) lastSpot() spot { return spot{slot: len(b.cards)} }

// spotFor finds a place on the filter's board. Both ends of an empty board are last of all.
func (b *Backlog) spotFor(filter Filter, place Place) (spot, error) {
	index := b.anchorIndex(filter, place)
	if index >= 0 && filter.shows(b.cards[index]) {
		anchor := b.cards[index]
		return spot{place.side.slotAt(index), place.side, anchor.id, anchor.entry}, nil
	}
	if place.isEnd {
		return b.lastSpot(), nil
	}
	return spot{}, notShown(place.anchor)
}

// anchorIndex returns the index of the card that a place is beside, or -1 if there is none.
func (b *Backlog) anchorIndex(filter Filter, place Place) int {
	if !place.isEnd {
		return b.indexOf(place.anchor)
	}
	if place.side == above {
		return slices.IndexFunc(b.cards, filter.shows)
	}

	index := len(b.cards) - 1
	for index >= 0 && !filter.shows(b.cards[index]) {
		index--
	}
	return index
}
