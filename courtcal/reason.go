package courtcal

import (
	"strings"
	"unicode"
)

// needsQuotes reports whether a reason may name more days, and isn't in double quotes. Taking the
// end of a range for a reason would leave all but its first day open, and forfeit the blocks that
// fall on them. Nobody can tell what every reason means, so the clerk has to vouch for these.
func needsQuotes(kind Kind, reason string) bool {
	if strings.HasPrefix(reason, `"`) && strings.HasSuffix(reason, `"`) {
		return false
	}
	if strings.ContainsFunc(reason, unicode.IsDigit) {
		return true
	}

	isGap := func(c rune) bool { return !unicode.IsLetter(c) }
	for _, word := range strings.FieldsFunc(reason, isGap) {
		word = strings.ToLower(word)
		if word == "until" || word == "through" || (kind == FacilityClosure && weekdays[word]) {
			return true
		}
	}
	return false
}

var weekdays = map[string]bool{
	"monday": true, "mon": true,
	"tuesday": true, "tue": true,
	"wednesday": true, "wed": true,
	"thursday": true, "thu": true,
	"friday": true, "fri": true,
	"saturday": true, "sat": true,
	"sunday": true, "sun": true,
}
