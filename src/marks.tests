import ../share/period { Period }
import ./main { day }

pub fn tie_on(member_id: Str, maker_id: Str, first: Str, last: Str? = none) -> Tie {
  period = Period { first: day(first), last: day(last else first) }
  Tie { member_id, maker_id, kind: :sample, period, note: "", declared_on: day("2040-01-01") }
}

pub fn review_on(author_id: Str, written: Str, edited: [Str] = []) -> Review {
  Review {
    product_id: "red",
    author_id,
    stars: 5,
    text: "Nice.",
    written_on: day(written),
    edited_on: edited.map(day),
  }
}

test "a tie marks its anniversaries, and not a day further" {
  tie = tie_on("ann", "acme", "2027-06-15")
  expect marks(tie, review_on("ann", each("2026-06-15", "2027-06-15", "2028-06-15")), "acme")
  expect not marks(tie, review_on("ann", each("2026-06-14", "2028-06-16")), "acme")
}

test "the year is counted from the tie, even around a leap day" {
  leap_tie = tie_on("ann", "acme", "2028-02-29")
  expect marks(leap_tie, review_on("ann", each("2027-02-28", "2029-02-28")), "acme")
  expect not marks(leap_tie, review_on("ann", each("2027-02-27", "2029-03-01")), "acme")

  leap_review = review_on("ann", "2028-02-29")
  expect marks(tie_on("ann", "acme", each("2027-03-01", "2029-02-28")), leap_review, "acme")
  expect not marks(tie_on("ann", "acme", each("2027-02-28", "2029-03-01")), leap_review, "acme")
}

test "a job marks all of its time, and a year on either side" {
  job = tie_on("ann", "acme", "2024-01-10", last: "2029-10-01")
  expect marks(job, review_on("ann", each("2023-01-10", "2027-01-01", "2030-10-01")), "acme")
  expect not marks(job, review_on("ann", each("2023-01-09", "2030-10-02")), "acme")
}

test "a tie that's still going marks from a year before it, with no end" {
  job = Tie {
    ..tie_on("ann", "acme", "2024-01-10"),
    period: Period { first: day("2024-01-10"), last: none },
  }

  expect marks(job, review_on("ann", each("2023-01-10", "2027-01-01", "9999-12-31")), "acme")
  expect not marks(job, review_on("ann", "2023-01-09"), "acme")
}

test "a tie marks neither another member nor another maker" {
  tie = tie_on("ann", "acme", "2027-06-15")
  expect not marks(tie, review_on("bo", "2027-06-15"), "acme")
  expect not marks(tie, review_on("ann", "2027-06-15"), "bolt")
}

test "an edit can bring a mark, and can't clear one" {
  tie = tie_on("ann", "acme", "2027-06-15")
  expect marks(tie, review_on("ann", "2020-01-01", ["2027-01-01", "2035-01-01"]), "acme")
  expect marks(tie, review_on("ann", "2027-01-01", ["2035-01-01"]), "acme")
  expect not marks(tie, review_on("ann", "2020-01-01", ["2035-01-01"]), "acme")
}

test "one tie among several is enough, and the gap between two isn't marked" {
  var db = State {}
  db.ties.insert("1", tie_on("ann", "acme", "2020-01-01"))
  db.ties.insert("2", tie_on("ann", "acme", "2030-01-01"))
  expect is_marked(db, review_on("ann", each("2020-06-01", "2029-06-01")), "acme")
  expect not is_marked(db, review_on("ann", "2025-01-01"), "acme")
}
