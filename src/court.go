// The Go side of court.stet. stet adds its types and a main function to this package.
package main

import (
	"errors"
	"time"

	"courtcal"
)

const secondsPerDay = 24 * 60 * 60

var kinds = map[courtcal.Kind]Kind{
	courtcal.Holiday:         KindHoliday,
	courtcal.FacilityClosure: KindClosure,
}

type Calendar struct{ live *courtcal.Calendar }

func CalendarLoad(text string) (*Calendar, error) {
	live, err := courtcal.Parse(text)
	var syntax *courtcal.SyntaxError
	if errors.As(err, &syntax) {
		return nil, InvalidCalendar{Line: syntax.Line, Message: syntax.Message}
	}
	return &Calendar{live}, err
}

func (c *Calendar) Closures(weekend Weekend) []Closure {
	var closures []Closure
	for _, found := range c.live.OnWeekend(dateOf(weekend.Friday)) {
		closures = append(closures, Closure{
			Kind:   kinds[found.Kind],
			First:  dayOf(found.First),
			Last:   dayOf(found.Last),
			Reason: found.Reason,
		})
	}
	return closures
}

func (c *Calendar) OpenWeekends(first Weekend) int {
	return c.live.OpenWeekends(dateOf(first.Friday))
}

// Stet counts days from January 1, 1970. courtcal numbers them from an origin of its own, in
// courtcal/weekends.go, so a day only passes between the two as a time.Time.
func dateOf(day int) time.Time { return time.Unix(int64(day)*secondsPerDay, 0).UTC() }

func dayOf(date time.Time) int { return int(date.Unix() / secondsPerDay) }
