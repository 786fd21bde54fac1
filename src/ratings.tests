import ./rows { by, review_on, tie_on }

expect Tally {}.rating() is none
expect Tally { count: 3, stars: 13 }.rating() == some(4.33)
expect Tally { count: 3, stars: 14 }.rating() == some(4.67)
expect Tally { count: 8, stars: 33 }.rating() == some(4.13)

test "a review with two ties is left out once" {
  var db = State {}
  db.ties.insert("1", tie_on("ann", "acme", "2027-01-01"))
  db.ties.insert("2", tie_on("ann", "acme", "2027-02-01"))
  reviews = [review_on("ann", "2027-03-01"), Review { ..review_on("bo", "2027-03-01"), stars: 2 }]
  tallies = tally(Reaches.of(db), reviews.map(review => (review.author_id, review)), by("acme"))
  expect tallies.independent == Tally { count: 1, stars: 2 }
  expect tallies.all() == Tally { count: 2, stars: 7 }
}
