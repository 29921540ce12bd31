// The court's calendar. It lives in the Go package courtcal, and court.go answers this port.
import time { DayNumber }
import ./weekends { Weekend }

pub type Kind = holiday | closure

// The days of one weekend on which a holiday or a facility closure keeps the jail shut.
pub data Closure { kind: Kind, first: DayNumber, last: DayNumber, reason: Text }

pub data InvalidCalendar { line: Size, message: Text }

// A handle to the live object in Go, which stays loaded until the handle is dropped.
pub foreign type Calendar

pub port Court {
  Calendar.load(text: Str) -> Calendar fails InvalidCalendar

  // A closure from some other weekend would postpone a block for no reason, so it stops the
  // program.
  Calendar.closures(self, weekend: Weekend) readonly -> List<Closure>
    guarded claim every closure in result {
      weekend.friday <= closure.first <= closure.last <= weekend.friday + 2
    }

  // Counts the weekends that have no closure, from this one to the last in the year 9999.
  Calendar.open_weekends(self, first: Weekend) readonly -> Size
}
