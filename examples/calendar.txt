# The court's holidays and the jail's closures.
holiday  01-01                   New Year's Day
holiday  2027-01-18              Martin Luther King Day
holiday  2027-03-26              Good Friday
holiday  07-04                   Independence Day
holiday  12-25                   Christmas Day
closure  2027-01-20..2027-01-26  Boiler repairs
