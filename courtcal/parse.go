package courtcal

import (
	"errors"
	"fmt"
	"regexp"
	"strings"
	"time"
	"unicode"
)

// A SyntaxError is a line of a calendar that can't be read. Lines count from 1.
type SyntaxError struct {
	Line    int
	Message string
}

func (e *SyntaxError) Error() string { return fmt.Sprintf("line %d: %s", e.Line, e.Message) }

var kinds = map[string]Kind{"holiday": Holiday, "closure": FacilityClosure}

// Whatever an editor may show as a new line is one, or a comment could hide the closures after it.
var lineEnd = regexp.MustCompile("\r\n|[\n\r\v\f\u0085\u2028\u2029]")

var (
	errKind      = errors.New(`expected "holiday" or "closure"`)
	errDates     = errors.New("expected a date, as in 2027-03-26, 2027-02-01..2027-02-14 or 12-25")
	errBackwards = errors.New("the last day is before the first")
	errUnquoted  = errors.New("the reason may name more days: write a range, as in " +
		`2027-02-01..2027-02-14, or quote the reason, as in "COVID-19"`)
)

// Parse reads a calendar. Apart from blank lines and those that start with #, each line has a kind,
// its dates and an optional reason. Any error is a *SyntaxError.
//
//	holiday 12-25 Christmas Day
//	holiday 2027-03-26 Good Friday
//	closure 2027-02-01..2027-02-14 Roof repairs
//	closure 2027-03-05 "COVID-19"
func Parse(text string) (*Calendar, error) {
	calendar := &Calendar{}
	for index, line := range lineEnd.Split(strings.TrimPrefix(text, "\uFEFF"), -1) {
		line = strings.TrimSpace(line)
		if line == "" || line[0] == '#' {
			continue
		}
		if err := calendar.add(line); err != nil {
			return nil, &SyntaxError{index + 1, err.Error()}
		}
	}
	calendar.closed = findClosedWeekends(calendar.dated, calendar.annual)
	return calendar, nil
}

func (c *Calendar) add(line string) error {
	word, rest := cutWord(line)
	kind, known := kinds[word]
	if !known {
		return errKind
	}

	dates, reason := cutWord(rest)
	if needsQuotes(kind, reason) {
		return errUnquoted
	}

	if date, err := time.Parse("01-02", dates); err == nil {
		c.annual = append(c.annual, annual{kind, monthDayOf(date), reason})
		return nil
	}

	from, to, isRange := strings.Cut(dates, "..")
	if !isRange {
		to = from
	}
	first, firstErr := time.Parse(time.DateOnly, from)
	last, lastErr := time.Parse(time.DateOnly, to)
	if firstErr != nil || lastErr != nil {
		return errDates
	}
	if last.Before(first) {
		return errBackwards
	}
	c.dated = append(c.dated, Closure{kind, first, last, reason})
	return nil
}

func cutWord(text string) (word, rest string) {
	end := strings.IndexFunc(text, unicode.IsSpace)
	if end < 0 {
		return text, ""
	}
	return text[:end], strings.TrimSpace(text[end:])
}
