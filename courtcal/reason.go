package courtcal

import (
	"regexp"
	"strings"
)

// These match a reason in lower case, with single spaces between its words.
const (
	separator = `[\p{Pd}/.]`
	month     = `(jan(uary)?|feb(ruary)?|mar(ch)?|apr(il)?|may|june?|july?|aug(ust)?|` +
		`sep(t|tember)?|oct(ober)?|nov(ember)?|dec(ember)?)`
	weekday = `(mon|tues?|wed(nes)?|thu(rs?)?|fri|sat(ur)?|sun)(day)?\b`
	ordinal = `(st|nd|rd|th)`
	number  = `\d\d?` + ordinal + `?`

	// "Jan 24", "24th of January" or "1/24".
	monthDay = `(` + month + `\.? ?` + number + `|` + number + ` ?(of )?` + month + `\b|\d\d?/\d\d?)`
	// That, or "24th" with no word after it, as there is in "2nd floor".
	dayOfMonth = `(` + monthDay + `|\d\d?` + ordinal + ` ?($|[^\pL\d ]))`
	anyDay     = `(` + dayOfMonth + `|` + month + `\b|` + weekday + `)`

	to     = `(\b(to|and)\b|[&→>]) ?((the|next|end of) )*`
	dash   = ` ?(\p{Pd}+|\.\.+|[…~]) ?(the )?`
	joiner = `([\p{Pd}.…~→>&,]|to|up to|and)`
)

var moreDays = []*regexp.Regexp{
	// A date in figures, wherever it stands and even if it's mistyped: 2027-01-24, 1/24/27, 01-24.
	regexp.MustCompile(`\d{4}` + separator + `\d\d?` + separator + `\d`),
	regexp.MustCompile(`\d` + separator + `\d\d?` + separator + `\d\d`),
	regexp.MustCompile(`(^|\D)(0[1-9]|1[0-2])\p{Pd}[0-3]\d(\D|$)`),

	// The end of a range, wherever it stands: "until further notice", "to the 24th".
	regexp.MustCompile(`(\b|\PL)(through|thru|until|till?)\b`),
	regexp.MustCompile(to + anyDay),

	// A whole range: "Jan 8-24", "8-24 January", "Thursday-Sunday".
	regexp.MustCompile(`\b` + monthDay + `(` + dash + `| ?` + to + `)(\d|` + month + `\.? ?\d)`),
	regexp.MustCompile(`\b` + number + dash + dayOfMonth),
	regexp.MustCompile(`\b` + weekday + `\.?` + dash + weekday),

	// Straight after the line's own date, any number or mark may go on with it: "to 24", "- Jan 24".
	regexp.MustCompile(`^\(?(` + joiner + ` ?)+(the )?(\d|` + month + `\.? ?\d|` + weekday + `)`),
}

// These have a range's words, and are no range: "due to Monday's storm".
var idioms = regexp.MustCompile(`\b(due to|walk-through)\b`)

// namesMoreDays spots the end of a range such as "2027-02-01 to 2027-02-14". Taking that for a
// reason would leave all but its first day open, and forfeit the blocks that fall on them. So a
// reason that only looks like one is refused too, which costs the clerk no more than rewording it.
func namesMoreDays(reason string) bool {
	words := strings.Join(strings.Fields(strings.ToLower(reason)), " ")
	words = idioms.ReplaceAllString(words, "idiom")
	for _, pattern := range moreDays {
		if pattern.MatchString(words) {
			return true
		}
	}
	return false
}
