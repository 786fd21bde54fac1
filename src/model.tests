// Compares what visitors get with a slow, plain version that's written from the brief, and shares
// no code with it.
import time { Date }
import ../share/period { Period }
import ../share/vocabulary { Category }
import ./makers
import ./products
import ./rankings
import ./shown { ShownReview }
import ./state { Maker, Name, Product, Review, Stars, State, Tie }

type Who = ann | bo | cy | di

// Their ids aren't in the order of their names, and both kinds have several makers.
table Part | title: Name | maker: Text | category: Category {
  red      | "Red"       | "acme"      | :switch
  blue     | "Blue"      | "acme"      | :switch
  caps     | "Caps"      | "bolt"      | :keycaps
  clicky   | "Clicky"    | "bolt"      | :switch
  tall     | "artisan"   | "acme"      | :keycaps
  flat     | "Wafer"     | "cog"       | :keycaps
  heavy    | "Anvil"     | "cog"       | :switch
}

const maker_ids: List<Text> = ["acme", "bolt", "cog", "dud"]  // Dud makes nothing.

// With so few days, many pairs are exactly a year apart, or a year and a day.
data Day { year: Year, day: DayOfJune }
type Year = Int where 2025 <= it <= 2029
type DayOfJune = Int where 14 <= it <= 16

data Written { who: Who, part: Part, stars: Stars, on: Day, edited: Day? }
data Favor { who: Who, part: Part, on: Day, lasting: Lasting }
type Lasting = one_day | until(Day) | still_going

// Days can be compared as these numbers, in which a year is 100.
fn number(day: Day) -> Int { day.year * 100 + day.day }

fn ends(favor: Favor) -> (Day, Day) {
  other = if favor.lasting is :until(day) { day } else { favor.on }
  if number(other) < number(favor.on) { (other, favor.on) } else { (favor.on, other) }
}

// ## The plain version

fn is_marked_by(review: Written, favor: Favor) -> Bool {
  (first, last) = ends(favor)
  favor.who == review.who
    and favor.part.maker == review.part.maker
    and [review.on, review.edited else review.on].any(
      day => number(first) - 100 <= number(day)
        and (favor.lasting is :still_going or number(day) <= number(last) + 100)
    )
}

fn independent(reviews: [Written], favors: [Favor]) -> List<Written> {
  reviews.filter(review => not favors.any(favor => is_marked_by(review, favor)))
}

fn hundredths(reviews: [Written]) -> Int? {
  if reviews.is_empty() { return none }
  (100.0 * F64(reviews.sum(review => Int(review.stars))) / F64(reviews.size)).round().to_int()
}

fn rating(reviews: [Written], part: Part) -> Int? {
  hundredths(reviews.filter(review => review.part == part))
}

fn place(reviews: [Written], part: Part, rivals: [Part]) -> Int? {
  best_first = rivals.filter_map(other => rating(reviews, other)).sorted().reversed()
  1 + (try best_first.find(try rating(reviews, part)))
}

fn places_lost(reviews: [Written], favors: [Favor], part: Part, rivals: [Part]) -> Int? {
  (try place(independent(reviews, favors), part, rivals)) - (try place(reviews, part, rivals))
}

// ## Comparing them

test "a club agrees with the plain version" (drafts: List<Written>, favors: List<Favor>) {
  expect_agreement(drafts, favors)
}

// Generated lists are mostly short, and products only overtake each other in a busy club.
test "a busy club agrees with the plain version" (drafts: [Written; 40], favors: [Favor; 5]) {
  expect_agreement(drafts, favors)
}

fn expect_agreement(drafts: [Written], favors: [Favor]) {
  reviews = Map.of(drafts, review => ((review.who, review.part), review)).values()
  db = saved(reviews, favors)
  for category in [none, some(Category.switch), some(Category.keycaps)] {
    expect_board(db, category, reviews, favors)
  }

  expect_makers(db, reviews, favors)
  for part in Part.all {
    page = products.page(db, part.name)
    expect rankings.board(db, none).standings.has(page.standing)
    expect_marks(page.reviews, reviews.filter(review => review.part == part), favors)
  }
}

fn expect_board(db: State, category: Category?, reviews: [Written], favors: [Favor]) {
  board = rankings.board(db, category)
  rivals = Part.all.filter(part => (category else part.category) == part.category)
  best_first = rivals.sorted_by(part => (-(rating(reviews, part) else 0), part.title.lower_ascii()))
  expect board.standings.map(it => it.id) == best_first.map(part => Text(part.name))

  for i, part in best_first {
    standing = board.standings[i]
    expect standing.maker.id == part.maker
    expect standing.places_lost == places_lost(reviews, favors, part, rivals)
    for (score, counted) in [
      (standing.all, reviews),
      (standing.independent, independent(reviews, favors)),
    ] {
      expect score.count == counted.count(review => review.part == part)
      expect score.rating?.units == rating(counted, part)
      expect score.place == place(counted, part, rivals)
    }
  }

  // Equal falls stay in the ranking's order.
  var drops = List<Text>()
  for fall in reverse 1..rivals.size {
    for part in best_first {
      if places_lost(reviews, favors, part, rivals) == fall { drops.push(part.name) }
    }
  }

  expect board.drops.map(it => it.id) == drops
}

fn expect_makers(db: State, reviews: [Written], favors: [Favor]) {
  summaries = makers.summaries(db)
  expect summaries.map(it => it.id) == maker_ids
  for summary in summaries {
    own = reviews.filter(review => review.part.maker == summary.id)
    marked = own.filter(review => not independent(own, favors).has(review))
    expect summary.products == Part.all.count(part => part.maker == summary.id)
    expect (summary.reviews, summary.marked) == (own.size, marked.size)
    expect summary.marked_average?.units == hundredths(marked)
    expect summary.independent_average?.units == hundredths(independent(own, favors))
    expect summary.tied_members
      == Who.all.count(who => favors.any(it => it.who == who and it.part.maker == summary.id))

    page = makers.page(db, summary.id)
    expect page.summary == summary
    expect page.standings
      == rankings.board(db, none).standings.filter(it => it.maker.id == summary.id)
    expect page.ties.size == favors.count(favor => favor.part.maker == summary.id)
  }
}

fn expect_marks(shown: [ShownReview], reviews: [Written], favors: [Favor]) {
  expect shown.size == reviews.size
  for review in reviews {
    card = shown.first_where(it => it.author.id == review.who.name) else panic("it isn't shown")
    var tie_ids = List<Text>()
    for i, favor in favors {
      if is_marked_by(review, favor) { tie_ids.push("{i}") }
    }

    expect card.is_marked == not tie_ids.is_empty()
    named = min(tie_ids.size, 5)
    expect card.marked_by.map(it => it.tie.id).sorted() == tie_ids.sorted()[..named]
    expect card.more_ties == tie_ids.size - named
  }
}

fn saved(reviews: [Written], favors: [Favor]) -> State {
  var db = State {}
  for id in maker_ids { db.makers.put(id, Maker { name: Name.of(id) else never }) }
  for part in Part.all {
    db.products.put(part.name, Product {
      name: part.title,
      maker_id: part.maker,
      category: part.category,
      color: :red,
      summary: "",
    })
  }

  for i, review in reviews {
    db.reviews.put("{i}", Review {
      product_id: review.part.name,
      author_id: review.who.name,
      stars: review.stars,
      text: "Words.",
      written_on: date(review.on),
      edited_on: if review.edited is some(day) { [date(day)] } else { [] },
    })
  }

  for i, favor in favors {
    (first, last) = ends(favor)
    db.ties.put("{i}", Tie {
      member_id: favor.who.name,
      maker_id: favor.part.maker,
      kind: :gift,
      period: Period {
        first: date(first),
        last: if favor.lasting is :still_going { none } else { some(date(last)) },
      },
      note: "",
      declared_on: Date { year: 2035, month: 1, day: 1 },
    })
  }

  db
}

fn date(day: Day) -> Date { Date.of(day.year, 6, day.day) else never }
