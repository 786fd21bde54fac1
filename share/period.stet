// The days that a tie lasts, and the days that it or a partner reaches.
import time { Date }

// It includes both of its ends. A tie that's still going has no last day.
pub data Period { first: Date, last: Date? } where @first <= (@last else @first)

// The days from one to another, including both.
pub data Span { first: Date, last: Date } where @first <= @last

pub fn Span.has(self, day: Date) -> Bool { @first <= day <= @last }

// The period with a calendar year added on either side. With no end, it takes every later day.
pub fn Period.reach(self) -> Span { reach_between(@first, @last) }

// A missing day leaves that side open.
pub fn reach_between(first: Date?, last: Date?) -> Span {
  Span { first: first.map(year_before) else first_date, last: last.map(year_after) else last_date }
}

const first_date = Date { year: 0, month: 1, day: 1 }
const last_date = Date { year: 9999, month: 12, day: 31 }

// A year from February 29 is February 28, and neither of these goes past the calendar's end.
pub fn year_before(day: Date) -> Date { day.plus_months(-12) else first_date }
pub fn year_after(day: Date) -> Date { day.plus_months(12) else last_date }
