package courtcal

import "regexp"

const (
	separator = `[\p{Pd}/.]`
	month     = `jan(uary)?|feb(ruary)?|mar(ch)?|apr(il)?|may|june?|july?|aug(ust)?|` +
		`sep(t|tember)?|oct(ober)?|nov(ember)?|dec(ember)?`
	weekday = `(mon|tues?|wed(nes)?|thu(rs?)?|fri|sat(ur)?|sun)(day)?`
	someDay = `(the )?(\d|(` + month + `)\.? *\d|` + weekday + `\b)`
	until   = `(through|thru|until|till?)\b`
	joiner  = `([\p{Pd}.…~→>&,]|to|up to|and)`
)

var moreDays = []*regexp.Regexp{
	// A date in figures, wherever it stands and even if it's mistyped: 2027-01-24, 1/24/2027, 01-24.
	regexp.MustCompile(`\d{4}` + separator + `\d\d?` + separator + `\d`),
	regexp.MustCompile(`\d` + separator + `\d\d?` + separator + `\d{4}`),
	regexp.MustCompile(`(^|\D)(0[1-9]|1[0-2])\p{Pd}[0-3]\d(\D|$)`),

	// The rest of a range, in any other form: "until further notice", "to the 24th", "- Jan 24".
	regexp.MustCompile(`(?i)^[^\pL\d]*` + until),
	regexp.MustCompile(`(?i)\b` + until + `[\s\pZ]*` + someDay),
	regexp.MustCompile(`(?i)^\(?(` + joiner + `[\s\pZ]*)+` + someDay),
}

// namesMoreDays spots the end of a range such as "2027-02-01 to 2027-02-14". Taking that for a
// reason would leave all but its first day open, and forfeit the blocks that fall on them. So a
// reason that only looks like one is refused too, which costs the clerk no more than rewording it.
func namesMoreDays(reason string) bool {
	for _, pattern := range moreDays {
		if pattern.MatchString(reason) {
			return true
		}
	}
	return false
}
