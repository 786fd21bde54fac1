import ./rows { by, review_on, tie_on }

test "a tie that bridges two others joins them, and a gap stays unmarked" {
  var db = State {}
  for year in [2020, 2030, 2024, 2022] {
    db.ties.insert("{db.ties.size()}", tie_on("ann", "acme", "{year}-06-15"))
  }

  reaches = Reaches.of(db)
  expect reaches.by_member_and_maker.values().map(spans => spans.size) == [2]
  expect reaches.mark(review_on("ann", each("2019-06-15", "2025-06-15", "2029-06-15")), by("acme"))
  expect not reaches.mark(
    review_on("ann", each("2019-06-14", "2025-06-16", "2029-06-14")),
    by("acme"),
  )
}
