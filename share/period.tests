fn reach_of(first: Str, last: Str) -> Text {
  period = Period { first: Date.parse(first) else never, last: Date.parse(last) else never }
  "{period.reach().first} to {period.reach().last}"
}

expect reach_of("2027-03-01", "2027-03-01") == "2026-03-01 to 2028-03-01"
expect reach_of("2025-06-10", "2027-01-31") == "2024-06-10 to 2028-01-31"
expect reach_of("2028-02-29", "2028-02-29") == "2027-02-28 to 2029-02-28"
expect reach_of("0000-05-05", "9999-05-05") == "0000-01-01 to 9999-12-31"

test "every day reaches 365 days either way, and never 367" {
  // These years have each kind of leap year, and 2100, which isn't one.
  start = Date { year: each(1996, 2024, 2096), month: 1, day: 1 }
  for day in start.through(start.plus_months(6 * 12) else never) {
    reach = Period { first: day, last: day }.reach()
    for (distance, is_reached) in [(-367, false), (-365, true), (365, true), (367, false)] {
      expect reach.has(day.plus_days(distance) else never) == is_reached
    }
  }
}
