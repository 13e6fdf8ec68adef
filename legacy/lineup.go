package legacy

import "container/list"

// endMark is the mark of the lineup's bottom, and 0 is that of its top.
const endMark = 1 << 62

// A lineup is a list of places. Each holds a mark, and those ascend, so any two places can be
// compared without walking past the ones between them. Marks aren't positions or records.
type lineup struct{ places list.List }

func markOf(place *list.Element) *int64 { return place.Value.(*int64) }

func isAbove(one, other *list.Element) bool { return *markOf(one) < *markOf(other) }

// add returns a new place, at the bottom.
func (l *lineup) add() *list.Element {
	place := l.places.PushBack(new(int64))
	giveMark(place)
	return place
}

// move puts a place right beside the anchor.
func (l *lineup) move(place *list.Element, side Side, anchor *list.Element) {
	if side == After {
		l.places.MoveAfter(place, anchor)
	} else {
		l.places.MoveBefore(place, anchor)
	}
	giveMark(place)
}

// giveMark marks a place that has just arrived. It evenly spaces the narrowest run of places around
// it that has room. A longer run needs wider steps, which keeps it from being needed again soon.
func giveMark(place *list.Element) {
	first, last, count := place, place, int64(1)
	mark, step := spacing(first, last, count)
	for step < count && (first.Prev() != nil || last.Next() != nil) {
		if first.Prev() != nil {
			first, count = first.Prev(), count+1
		}
		if last.Next() != nil {
			last, count = last.Next(), count+1
		}
		mark, step = spacing(first, last, count)
	}

	for next := first; next != last.Next(); next = next.Next() {
		mark += step
		*markOf(next) = mark
	}
}

// spacing returns the mark just above a run of places, and the step that would space them evenly.
func spacing(first, last *list.Element, count int64) (low, step int64) {
	high := int64(endMark)
	if first.Prev() != nil {
		low = *markOf(first.Prev())
	}
	if last.Next() != nil {
		high = *markOf(last.Next())
	}
	return low, (high - low) / (count + 1)
}
