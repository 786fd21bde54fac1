// Rows for the tests that call the server's functions directly, with no scene.
import ../share/period { Period }
import ./main { day }
import ./state { Product, Review, Tie }

pub fn tie_on(member_id: Str, maker_id: Str, first: Str, last: Str? = none) -> Tie {
  period = Period { first: day(first), last: day(last else first) }
  Tie { member_id, maker_id, kind: :sample, period, note: "", declared_on: day("2040-01-01") }
}

pub fn review_on(author_id: Str, written: Str, edited: [Str] = []) -> Review {
  Review {
    product_id: "red",
    author_id,
    stars: 5,
    text: "Nice.",
    written_on: day(written),
    edited_on: edited.map(day),
  }
}

pub fn by(maker_id: Str) -> Product {
  Product { name: "Red", maker_id, category: :switch, color: :red, summary: "" }
}
