// The days that a tie lasts, and the days that it or a partner reaches.
import time { Date }

// It includes both of its ends. A tie that's still going has no last day.
pub data Period { first: Date, last: Date? } where @first <= (@last else @first)

// The days from one to another, including both.
pub data Span { first: Date, last: Date } where @first <= @last

pub fn Span.has(self, day: Date) -> Bool { @first <= day <= @last }

// The period with a calendar year added on either side. With no end, it takes every later day.
pub fn Period.reach(self) -> Span { reach_between(@first, @last) }

// A missing day leaves that side open.
pub fn reach_between(first: Date?, last: Date?) -> Span {
  Span {
    first: first?.plus_months(-12) else Date { year: 0, month: 1, day: 1 },
    last: last?.plus_months(12) else Date { year: 9999, month: 12, day: 31 },
  }
}
