// The limits on a day that someone gives for a tie or a partner. They catch a mistyped year.
import calls
import time { Date }
import ../share/period { year_after }

// `field` is where the form shows a refusal.
pub fn check(day: Date, today: Date, field: Str) {
  if day.year < 1970 { fail calls.invalid("Check the year.", field: field) }
  if day > year_after(today) {
    fail calls.invalid("That's over a year from now.", field: field)
  }
}
