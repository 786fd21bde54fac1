// One member can review every product, and declare 50 ties every day. What a visitor's query then
// costs has to grow with those rows, and not with their reviews times their ties.
import sim
import ./marks { review_on, tie_on }
import ./rankings
import ./state { Maker, Name, Product, Review, State, Tie }

// Acme makes this many products.
const catalog_size = 100

// Ann has reviewed so many of them, and has so many ties to Acme.
fn club_of(reviews: Int, ties: Int) -> State {
  var db = State {}
  db.names.insert("ann", "Ann")
  db.makers.insert("acme", Maker { name: "Acme" })
  for i in 0..catalog_size {
    name = Name.of("{i}") else never
    db.products.insert("{i}", Product {
      name,
      maker_id: "acme",
      category: :switch,
      color: :red,
      summary: "",
    })
  }

  for i in 0..reviews {
    db.reviews.insert("{i}", Review { ..review_on("ann", "2027-03-01"), product_id: "{i}" })
  }

  for i in 0..ties {
    db.ties.insert("{i}", Tie { ..tie_on("ann", "acme", "2027-01-01"), note: "Ninety switches" })
  }

  db
}

// Every row that's read is copied, so the bytes that a query allocates stand for its work.
fn ranking_cost(db: State) -> Int {
  sim.bytes_allocated(() => { _ = rankings.board(db, none) })
}

test "a week of one member's ties doesn't make the ranking ten times the work" {
  expect ranking_cost(club_of(100, 350)) < 10 * ranking_cost(club_of(100, 1))
}
