import ../share/period { Period }
import ./main { day }
import ./rows { by, review_on, tie_on }

// Acme makes it, and Dock sells it.
fn sold_by_dock(first: Str? = none, last: Str? = none) -> Product {
  var product = by("acme")
  product.partners["dock"] = Terms { role: :vendor, first: first.map(day), last: last.map(day) }
  product
}

test "a tie marks its anniversaries, and not a day further" {
  tie = tie_on("ann", "acme", "2027-06-15")
  expect marks(tie, review_on("ann", each("2026-06-15", "2027-06-15", "2028-06-15")), by("acme"))
  expect not marks(tie, review_on("ann", each("2026-06-14", "2028-06-16")), by("acme"))
}

test "the year is counted from the tie, even around a leap day" {
  leap_tie = tie_on("ann", "acme", "2028-02-29")
  expect marks(leap_tie, review_on("ann", each("2027-02-28", "2029-02-28")), by("acme"))
  expect not marks(leap_tie, review_on("ann", each("2027-02-27", "2029-03-01")), by("acme"))

  leap_review = review_on("ann", "2028-02-29")
  expect marks(tie_on("ann", "acme", each("2027-03-01", "2029-02-28")), leap_review, by("acme"))
  expect not marks(tie_on("ann", "acme", each("2027-02-28", "2029-03-01")), leap_review, by("acme"))
}

test "a job marks all of its time, and a year on either side" {
  job = tie_on("ann", "acme", "2024-01-10", last: "2029-10-01")
  expect marks(job, review_on("ann", each("2023-01-10", "2027-01-01", "2030-10-01")), by("acme"))
  expect not marks(job, review_on("ann", each("2023-01-09", "2030-10-02")), by("acme"))
}

test "a tie that's still going marks from a year before it, with no end" {
  job = Tie {
    ..tie_on("ann", "acme", "2024-01-10"),
    period: Period { first: day("2024-01-10"), last: none },
  }

  expect marks(job, review_on("ann", each("2023-01-10", "2027-01-01", "9999-12-31")), by("acme"))
  expect not marks(job, review_on("ann", "2023-01-09"), by("acme"))
}

test "a tie marks neither another member nor another maker" {
  tie = tie_on("ann", "acme", "2027-06-15")
  expect not marks(tie, review_on("bo", "2027-06-15"), by("acme"))
  expect not marks(tie, review_on("ann", "2027-06-15"), by("bolt"))
}

test "an edit can bring a mark, and can't clear one" {
  tie = tie_on("ann", "acme", "2027-06-15")
  expect marks(tie, review_on("ann", "2020-01-01", ["2027-01-01", "2035-01-01"]), by("acme"))
  expect marks(tie, review_on("ann", "2027-01-01", ["2035-01-01"]), by("acme"))
  expect not marks(tie, review_on("ann", "2020-01-01", ["2035-01-01"]), by("acme"))
}

test "one tie among several is enough, and the gap between two isn't marked" {
  var db = State {}
  db.ties.insert("1", tie_on("ann", "acme", "2020-01-01"))
  db.ties.insert("2", tie_on("ann", "acme", "2030-01-01"))
  expect first_tie(db, "ann", by("acme"), day(each("2020-06-01", "2029-06-01"))) is not none
  expect first_tie(db, "ann", by("acme"), day("2025-01-01")) is none
}

// ## Partners

test "a tie to a partner with no dates marks as a tie to the maker does" {
  tie = tie_on("ann", "dock", "2027-06-15")
  expect marks(tie, review_on("ann", each("2026-06-15", "2028-06-15")), sold_by_dock())
  expect not marks(tie, review_on("ann", each("2026-06-14", "2028-06-16")), sold_by_dock())
  expect not marks(tie, review_on("bo", "2027-06-15"), sold_by_dock())
  expect not marks(tie, review_on("ann", "2027-06-15"), by("acme"))
}

test "a partner reaches a year on either side, and a missing day leaves that side open" {
  job = tie_on("ann", "dock", "1970-01-01", last: "9000-01-01")
  for (product, inside, outside) in [
    (
      sold_by_dock("2027-06-15", "2028-01-10"),
      ["2026-06-15", "2029-01-10"],
      ["2026-06-14", "2029-01-11"],
    ),
    (
      sold_by_dock("2028-02-29", "2028-02-29"),
      ["2027-02-28", "2029-02-28"],
      ["2027-02-27", "2029-03-01"],
    ),
    (sold_by_dock(first: "2027-06-15"), ["2026-06-15", "8000-01-01"], ["2026-06-14", "1970-01-01"]),
    (sold_by_dock(last: "2027-02-28"), ["1970-01-01", "2028-02-28"], ["2028-02-29", "8000-01-01"]),
  ] {
    expect inside.all(on => marks(job, review_on("ann", on), product))
    expect not outside.any(on => marks(job, review_on("ann", on), product))
  }
}

test "one and the same day has to be in the tie's reach and the partner's" {
  // The two reaches overlap in the first half of 2028.
  (tie, product) = (tie_on("ann", "dock", "2027-06-15"), sold_by_dock(first: "2029-01-01"))
  expect not marks(tie, review_on("ann", "2027-12-31", ["2028-06-16"]), product)
  expect marks(tie, review_on("ann", "2027-12-31", [each("2028-01-01", "2028-06-15")]), product)
}

test "a partner's dates don't limit a tie to the maker" {
  tie = tie_on("ann", "acme", "2027-06-15")
  expect marks(tie, review_on("ann", "2027-06-15"), sold_by_dock(last: "2000-01-01"))
}
