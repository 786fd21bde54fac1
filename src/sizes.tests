// One member can review every product, and declare 50 ties every day. What a visitor's query then
// costs has to grow with those rows, and not with their reviews times their ties.
import sim
import server/backend { Now }
import ./makers
import ./partners
import ./products
import ./profiles
import ./rankings
import ./rows { review_on, tie_on }
import ./state { Maker, Name, Product, Review, State, Terms, Tie }
import ./ties { has_lost_a_mark, written_by }

// Acme makes this many products.
const catalog_size = 100

const now = Now(Moment.from_ms(0))

// Ann has reviewed so many of them, and has so many ties to Acme, or else to Dock, which sells
// them.
fn club_of(reviews: Int, ties: Int, tied_to: Str = "acme") -> State {
  var db = State {}
  db.names.insert("ann", "Ann")
  db.makers.insert("acme", Maker { name: "Acme" })
  db.makers.insert("dock", Maker { name: "Dock" })
  var sellers = Map<Text, Terms>()
  if tied_to == "dock" { sellers["dock"] = Terms { role: :vendor } }
  for i in 0..catalog_size {
    name = Name.of("{i}") else never
    db.products.insert("{i}", Product {
      name,
      maker_id: "acme",
      category: :switch,
      color: :red,
      summary: "",
      partners: sellers,
    })
  }

  for i in 0..reviews {
    db.reviews.insert("{i}", Review { ..review_on("ann", "2027-03-01"), product_id: "{i}" })
  }

  for i in 0..ties {
    db.ties.insert("{i}", Tie { ..tie_on("ann", tied_to, "2027-01-01"), note: "Ninety switches" })
  }

  db
}

test "a week of one member's ties doesn't make the ranking ten times the work" {
  tied_to = each("acme", "dock")
  expect cost(:ranking, club_of(100, 350, tied_to)) < 10 * cost(:ranking, club_of(100, 1, tied_to))
}

test "a member's screen isn't sent all of their ties again with each review" {
  profile = profiles.page(club_of(100, 50, each("acme", "dock")), now, "ann")
  expect profile.ties.size == 50 and profile.reviews.all(review => review.is_marked)
  expect profile.reviews.sum(review => review.marked_by.size) <= 500
    and profile.tied_partners.size <= 100
}

// The queries that work out marks, and the check before a tie is ended.
type Screen = ranking | product | maker | partner | every_maker | member | effect | ending

// Every row that's read is copied, so the bytes that a query allocates stand for its work.
fn cost(screen: Screen, db: State) -> Int {
  sim.bytes_allocated(() => {
    match screen {
      :ranking => _ = rankings.board(db, none)
      :product => _ = products.page(db, "0")
      :maker => _ = makers.page(db, "acme")
      :partner => _ = makers.page(db, "dock")
      :every_maker => _ = makers.summaries(db)
      :member => _ = profiles.page(db, now, "ann")
      :effect => {
        product = db.products.get("0") else never
        _ = partners.compare_marks(db, "0", product, Product { ..product, partners: Map() })
      }
      :ending => _ = has_lost_a_mark(db, written_by(db, "ann"), db.ties.get("0") else never)
    }
  })
}

type Reviews = Int where 1 <= it <= catalog_size
type Ties = Int where 1 <= it <= 200

test "reviews and ties together cost little more than they do apart" (
  reviews: Reviews,
  ties: Ties,
) {
  tied_to = each("acme", "dock")
  (together, just_ties) = (club_of(reviews, ties, tied_to), club_of(1, ties, tied_to))
  just_reviews = club_of(reviews, min(ties, 5), tied_to)  // A review is shown with up to five.
  for screen in Screen.all {
    expect cost(screen, together) <= 2 * (cost(screen, just_reviews) + cost(screen, just_ties))
  }
}
