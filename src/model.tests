// Compares the ranking with a slow, plain version that's written from the brief, and shares no code
// with it.
import time { Date }
import ../share/period { Period }
import ./rankings
import ./state { Maker, Name, Product, Review, Stars, State, Tie }

type Who = ann | bo | cy

table Part | title: Name | maker: Text {
  red      | "Red"       | "acme"
  blue     | "Blue"      | "acme"
  caps     | "Caps"      | "bolt"
  clicky   | "Clicky"    | "bolt"
}

// With so few days, many pairs are exactly a year apart, or a year and a day.
data Day { year: Year, day: DayOfJune }
type Year = Int where 2025 <= it <= 2029
type DayOfJune = Int where 14 <= it <= 16

data Written { who: Who, part: Part, stars: Stars, on: Day, edited: Day? }
data Favor { who: Who, part: Part, on: Day, until: Day? }

// Days can be compared as these numbers, in which a year is 100.
fn number(day: Day) -> Int { day.year * 100 + day.day }

fn ends(favor: Favor) -> (Day, Day) {
  other = favor.until else favor.on
  if number(other) < number(favor.on) { (other, favor.on) } else { (favor.on, other) }
}

fn is_independent(review: Written, favors: [Favor]) -> Bool {
  for favor in favors {
    if favor.who != review.who or favor.part.maker != review.part.maker { continue }
    (first, last) = ends(favor)
    for day in [review.on, review.edited else review.on] {
      if number(first) - 100 <= number(day) <= number(last) + 100 { return false }
    }
  }

  true
}

fn hundredths(reviews: [Written], part: Part) -> Int? {
  stars = reviews.filter(review => review.part == part).map(review => Int(review.stars))
  if stars.is_empty() {
    none
  } else {
    (100.0 * F64(stars.sum()) / F64(stars.size)).round().to_int()
  }
}

fn place(reviews: [Written], part: Part) -> Int? {
  best_first = Part.all.filter_map(other => hundredths(reviews, other)).sorted().reversed()
  1 + (try best_first.find(try hundredths(reviews, part)))
}

test "the ranking agrees with the plain version" (drafts: List<Written>, favors: List<Favor>) {
  everyones = Map.of(drafts, review => ((review.who, review.part), review)).values()
  independent = everyones.filter(review => is_independent(review, favors))

  standings = rankings.standings(saved(everyones, favors), none)
  expect standings.size == Part.all.size
  for standing in standings {
    part = Part.from_name(standing.id) else never
    for (score, reviews) in [(standing.all, everyones), (standing.independent, independent)] {
      expect score.count == reviews.count(review => review.part == part)
      expect score.rating?.units == hundredths(reviews, part)
      expect score.place == place(reviews, part)
    }
  }
}

fn saved(reviews: [Written], favors: [Favor]) -> State {
  var db = State {}
  db.makers.put("acme", Maker { name: "Acme" })
  db.makers.put("bolt", Maker { name: "Bolt" })
  for part in Part.all {
    db.products.put(part.name, Product {
      name: part.title,
      maker_id: part.maker,
      category: :switch,
      color: :red,
      summary: "",
    })
  }

  for i, review in reviews {
    db.reviews.put("{i}", Review {
      product_id: review.part.name,
      author_id: review.who.name,
      stars: review.stars,
      text: "Words.",
      written_on: date(review.on),
      edited_on: if review.edited is some(day) { [date(day)] } else { [] },
    })
  }

  for i, favor in favors {
    (first, last) = ends(favor)
    db.ties.put("{i}", Tie {
      member_id: favor.who.name,
      maker_id: favor.part.maker,
      kind: :gift,
      period: Period { first: date(first), last: date(last) },
      note: "",
      declared_on: Date { year: 2035, month: 1, day: 1 },
    })
  }

  db
}

fn date(day: Day) -> Date { Date.of(day.year, 6, day.day) else never }
