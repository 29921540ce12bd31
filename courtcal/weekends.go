package courtcal

import (
	"slices"
	"time"
)

const (
	secondsPerDay  = 24 * 60 * 60
	daysPerWeek    = 7
	fridayToSunday = 2

	// Every 400 years, the dates fall on the same weekdays again.
	yearsPerCycle = 400
	weeksPerCycle = 20871
)

// Days and weekends are numbered from this Friday, which comes just before any calendar's dates, so
// that no number is negative. The numbers never leave this package. They aren't those of
// src/court.go, which counts days from January 1, 1970, and passes dates in as time.Time.
var origin = time.Date(-1, time.December, 31, 0, 0, 0, 0, time.UTC)

// December 31, 9999 is a Friday. Its weekend is the first that doesn't count, as it has no Sunday.
var weekendCount = weekendOf(time.Date(9999, time.December, 31, 0, 0, 0, 0, time.UTC))

func daysFromOrigin(date time.Time) int {
	return int((date.Unix() - origin.Unix()) / secondsPerDay)
}

// weekendOf returns the number of the latest weekend that has begun by this date.
func weekendOf(date time.Time) int { return daysFromOrigin(date) / daysPerWeek }

// isOnWeekend reports whether the date is a Friday, a Saturday or a Sunday.
func isOnWeekend(date time.Time) bool { return daysFromOrigin(date)%daysPerWeek <= fridayToSunday }

// closedWeekends has the number of each weekend that a calendar closes, in order.
type closedWeekends []int

func (closed closedWeekends) has(weekend int) bool {
	_, found := slices.BinarySearch(closed, weekend)
	return found
}

func (closed closedWeekends) countFrom(weekend int) int {
	earlier, _ := slices.BinarySearch(closed, weekend)
	return len(closed) - earlier
}

// findClosedWeekends has to agree with Calendar.search, as Calendar says.
func findClosedWeekends(dated []Closure, rules []annual) closedWeekends {
	isClosed := make([]bool, weekendCount)
	markDated(isClosed, dated)
	markAnnual(isClosed, rules)

	var closed closedWeekends
	for weekend := range isClosed {
		if isClosed[weekend] {
			closed = append(closed, weekend)
		}
	}
	return closed
}

// markDated goes by date, so that it visits no weekend twice, however many closures overlap.
func markDated(isClosed []bool, closures []Closure) {
	closures = slices.Clone(closures)
	slices.SortFunc(closures, func(a, b Closure) int { return a.First.Compare(b.First) })
	weekend := 0
	for _, closure := range closures {
		first := weekendOf(closure.First)
		if !isOnWeekend(closure.First) {
			first++ // That weekend was over before the closure began.
		}
		last := min(weekendOf(closure.Last), len(isClosed)-1)
		for weekend = max(weekend, first); weekend <= last; weekend++ {
			isClosed[weekend] = true
		}
	}
}

// markAnnual looks up each date's weekdays in the first 400 years, and repeats them from there.
func markAnnual(isClosed []bool, rules []annual) {
	dates := map[monthDay]bool{}
	for _, rule := range rules {
		dates[rule.on] = true
	}

	for on := range dates {
		for year := range yearsPerCycle {
			// In a year with no February 29, time.Date gives March 1.
			date := time.Date(year, on.month, on.day, 0, 0, 0, 0, time.UTC)
			if !isOnWeekend(date) || monthDayOf(date) != on {
				continue
			}
			for weekend := weekendOf(date); weekend < len(isClosed); weekend += weeksPerCycle {
				isClosed[weekend] = true
			}
		}
	}
}
