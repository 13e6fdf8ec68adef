// The Go side of legacy.stet, which only converts between its types and the legacy package's.
package main

import (
	"fmt"

	"cards/legacy"
)

type OldBacklog struct{ backlog legacy.Backlog }

func NewOldBacklog() *OldBacklog { return &OldBacklog{} }

func (o *OldBacklog) Add(labels []string) Int { return o.backlog.Add(labels) }

func (o *OldBacklog) Drag(filter Filter, card Int, place Place) error {
	return o.backlog.Drag(legacy.Filter(filter), card, convertPlace(place))
}

func (o *OldBacklog) Create(filter Filter, card Int, place Place, labels []string) error {
	return o.backlog.Create(legacy.Filter(filter), card, convertPlace(place), labels)
}

func (o *OldBacklog) Delete(card Int) error { return o.backlog.Delete(card) }

func (o *OldBacklog) Restore(card Int) error { return o.backlog.Restore(card) }

func (o *OldBacklog) Relabel(card Int, edits []LabelEdit) error {
	converted := make([]legacy.LabelEdit, len(edits))
	for i, edit := range edits {
		converted[i] = legacy.LabelEdit(edit)
	}
	return o.backlog.Relabel(card, converted)
}

func (o *OldBacklog) View(filter Filter) []Int { return o.backlog.View(legacy.Filter(filter)) }

func (o *OldBacklog) Writes() Writes { return Writes(o.backlog.Writes()) }

func convertPlace(place Place) legacy.Place {
	switch place := place.(type) {
	case PlaceTop:
		return legacy.Top()
	case PlaceBottom:
		return legacy.Bottom()
	case PlaceBefore:
		return legacy.Before(place.Value)
	case PlaceAfter:
		return legacy.After(place.Value)
	}
	panic(fmt.Sprintf("unknown place %T", place))
}
