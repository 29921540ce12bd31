package courtcal

import (
	"slices"
	"time"
)

const (
	secondsPerDay = 24 * 60 * 60

	// Every 400 years, the dates fall on the same weekdays again.
	yearsPerCycle = 400
	weeksPerCycle = 20871
)

// Days and weekends are numbered from this Friday, which comes just before any calendar's dates.
var origin = time.Date(-1, time.December, 31, 0, 0, 0, 0, time.UTC)

// December 31, 9999 is a Friday. Its weekend is the first that doesn't count, as it has no Sunday.
var weekendCount = dayNumber(time.Date(9999, time.December, 31, 0, 0, 0, 0, time.UTC)) / 7

func dayNumber(date time.Time) int { return int((date.Unix() - origin.Unix()) / secondsPerDay) }

// OpenWeekends counts the weekends with no closure from Friday to Sunday, from the one that begins
// on this Friday to the last in the year 9999.
func (c *Calendar) OpenWeekends(friday time.Time) int {
	first := dayNumber(friday) / 7
	earlier, _ := slices.BinarySearch(c.closedWeekends, first)
	return weekendCount - first - len(c.closedWeekends[earlier:])
}

// OnWeekend returns the closures from this Friday to its Sunday. Most weekends have none, and for
// those it doesn't search the calendar.
func (c *Calendar) OnWeekend(friday time.Time) []Closure {
	if _, isClosed := slices.BinarySearch(c.closedWeekends, dayNumber(friday)/7); !isClosed {
		return nil
	}
	return c.Between(friday, friday.AddDate(0, 0, 2))
}

// findClosedWeekends returns their numbers, in order.
func (c *Calendar) findClosedWeekends() []int {
	isClosed := make([]bool, weekendCount)
	markDated(isClosed, c.dated)
	markAnnual(isClosed, c.annual)

	var closed []int
	for weekend := range isClosed {
		if isClosed[weekend] {
			closed = append(closed, weekend)
		}
	}
	return closed
}

// markDated goes by date, so that it visits no weekend twice, however many closures overlap.
func markDated(isClosed []bool, closures []Closure) {
	closures = slices.Clone(closures)
	slices.SortFunc(closures, func(a, b Closure) int { return a.First.Compare(b.First) })
	weekend := 0
	for _, closure := range closures {
		// A closure that begins on Monday to Thursday first meets the next weekend.
		weekend = max(weekend, (dayNumber(closure.First)+4)/7)
		for last := min(dayNumber(closure.Last)/7, len(isClosed)-1); weekend <= last; weekend++ {
			isClosed[weekend] = true
		}
	}
}

func markAnnual(isClosed []bool, rules []annual) {
	done := map[annual]bool{}
	for _, rule := range rules {
		key := annual{month: rule.month, day: rule.day}
		if done[key] {
			continue
		}
		done[key] = true

		for year := range yearsPerCycle {
			date := time.Date(year, rule.month, rule.day, 0, 0, 0, 0, time.UTC)
			day := dayNumber(date)
			if day%7 > 2 || date.Day() != rule.day {
				continue // It's after Sunday, or this year has no February 29.
			}
			for weekend := day / 7; weekend < len(isClosed); weekend += weeksPerCycle {
				isClosed[weekend] = true
			}
		}
	}
}
