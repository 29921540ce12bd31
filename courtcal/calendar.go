// Package courtcal keeps a court's calendar of holidays and facility closures.
//
// All of its dates are midnights in UTC.
package courtcal

import "time"

// Kind says why the facility is shut.
type Kind int

const (
	Holiday Kind = iota
	FacilityClosure
)

// A Closure is a run of closed days, from First to Last, including both.
type Closure struct {
	Kind        Kind
	First, Last time.Time
	Reason      string
}

// A monthDay is a date with no year.
type monthDay struct {
	month time.Month
	day   int
}

func monthDayOf(date time.Time) monthDay {
	_, month, day := date.Date()
	return monthDay{month, day}
}

// annual is a day that's closed in every year that has it.
type annual struct {
	kind   Kind
	on     monthDay
	reason string
}

// A Calendar doesn't change once it's parsed, so any number of goroutines may ask it at once.
type Calendar struct {
	dated  []Closure
	annual []annual

	// An index of the two lists above, so that weekends can be counted without a search of each.
	// It must have a weekend just when search finds a closure on it. If one were missing, a closed
	// weekend would be forfeited, and one too many could refuse a sentence that fits. So a new kind
	// of line has to be taught to both search and findClosedWeekends.
	closed closedWeekends
}

// OnWeekend returns the closures from this Friday to its Sunday, each cut down to those days. The
// dated ones come first, in the calendar's order, and then the annual ones.
func (c *Calendar) OnWeekend(friday time.Time) []Closure {
	if !c.closed.has(weekendOf(friday)) {
		return nil
	}
	return c.search(friday, friday.AddDate(0, 0, fridayToSunday))
}

// OpenWeekends counts the weekends for which OnWeekend returns nothing, from the one that begins on
// this Friday to the last in the year 9999.
func (c *Calendar) OpenWeekends(friday time.Time) int {
	first := weekendOf(friday)
	return weekendCount - first - c.closed.countFrom(first)
}

// search goes through the whole calendar for the closures that cover any day from first to last.
func (c *Calendar) search(first, last time.Time) []Closure {
	var found []Closure
	for _, closure := range c.dated {
		if closure.Last.Before(first) || closure.First.After(last) {
			continue
		}
		if closure.First.Before(first) {
			closure.First = first
		}
		if closure.Last.After(last) {
			closure.Last = last
		}
		found = append(found, closure)
	}

	for date := first; !date.After(last); date = date.AddDate(0, 0, 1) {
		today := monthDayOf(date)
		for _, rule := range c.annual {
			if rule.on == today {
				found = append(found, Closure{rule.kind, date, date, rule.reason})
			}
		}
	}
	return found
}
