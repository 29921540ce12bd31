// Package courtcal keeps a court's calendar of holidays and facility closures.
//
// All of its dates are midnights in UTC.
package courtcal

import "time"

// Kind says why the facility is shut.
type Kind int

const (
	Holiday Kind = iota
	FacilityClosure
)

// A Closure is a run of closed days, from First to Last, including both.
type Closure struct {
	Kind        Kind
	First, Last time.Time
	Reason      string
}

// annual is a day that's closed in every year that has it.
type annual struct {
	kind   Kind
	month  time.Month
	day    int
	reason string
}

// A Calendar doesn't change once it's parsed, so any number of goroutines may ask it at once.
type Calendar struct {
	dated          []Closure
	annual         []annual
	closedWeekends []int // worked out from those two
}

// Between returns the closures that cover any day from first to last, each cut down to those days.
// The dated ones come first, in the calendar's order, and then the annual ones.
func (c *Calendar) Between(first, last time.Time) []Closure {
	var found []Closure
	for _, closure := range c.dated {
		if closure.Last.Before(first) || closure.First.After(last) {
			continue
		}
		if closure.First.Before(first) {
			closure.First = first
		}
		if closure.Last.After(last) {
			closure.Last = last
		}
		found = append(found, closure)
	}

	for date := first; !date.After(last); date = date.AddDate(0, 0, 1) {
		_, month, day := date.Date()
		for _, rule := range c.annual {
			if rule.month == month && rule.day == day {
				found = append(found, Closure{rule.kind, date, date, rule.reason})
			}
		}
	}
	return found
}
