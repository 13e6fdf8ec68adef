package legacy

import "container/list"

// endMark is the mark of the lineup's bottom, and 0 is that of its top.
const endMark = 1 << 62

// A lineup is a list of entries. Each holds a mark, and those ascend, so any two entries can be
// compared without walking past the ones between them. Marks aren't positions or records.
type lineup struct{ entries list.List }

func markOf(entry *list.Element) *int64 { return entry.Value.(*int64) }

func isAbove(one, other *list.Element) bool { return *markOf(one) < *markOf(other) }

// add returns a new entry, which is right beside the anchor, or last of all if that is nil.
func (l *lineup) add(side side, anchor *list.Element) *list.Element {
	var entry *list.Element
	switch {
	case anchor == nil:
		entry = l.entries.PushBack(new(int64))
	case side == above:
		entry = l.entries.InsertBefore(new(int64), anchor)
	default:
		entry = l.entries.InsertAfter(new(int64), anchor)
	}
	giveMark(entry)
	return entry
}

func (l *lineup) remove(entry *list.Element) { l.entries.Remove(entry) }

// giveMark marks a new entry. It evenly spaces the narrowest run of entries around it that has
// room. A longer run needs wider steps, which keeps it from being needed again soon.
func giveMark(entry *list.Element) {
	first, last, count := entry, entry, int64(1)
	mark, step := spacing(first, last, count)
	for step < count && (first.Prev() != nil || last.Next() != nil) {
		if first.Prev() != nil {
			first, count = first.Prev(), count+1
		}
		if last.Next() != nil {
			last, count = last.Next(), count+1
		}
		mark, step = spacing(first, last, count)
	}

	for next := first; next != last.Next(); next = next.Next() {
		mark += step
		*markOf(next) = mark
	}
}

// spacing returns the mark just above a run of entries, and the step that spaces them evenly.
func spacing(first, last *list.Element, count int64) (low, step int64) {
	high := int64(endMark)
	if first.Prev() != nil {
		low = *markOf(first.Prev())
	}
	if last.Next() != nil {
		high = *markOf(last.Next())
	}
	return low, (high - low) / (count + 1)
}
