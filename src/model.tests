// Compares what visitors get with a slow, plain version that's written from the brief and the
// tickets, and shares no code with it.
import time { Date }
import ../share/period { Period }
import ../share/vocabulary { Category, PartnerRole }
import ./makers
import ./products
import ./rankings
import ./shown { ShownReview }
import ./state { Maker, Name, Product, Review, Stars, State, Terms, Tie }

type Who = ann | bo | cy | di

// Their ids aren't in the order of their names, and both kinds have several makers.
table Part | title: Name | maker: Text | category: Category {
  red      | "Red"       | "acme"      | :switch
  blue     | "Blue"      | "acme"      | :switch
  caps     | "Caps"      | "bolt"      | :keycaps
  clicky   | "Clicky"    | "bolt"      | :switch
  tall     | "artisan"   | "acme"      | :keycaps
  flat     | "Wafer"     | "cog"       | :keycaps
  heavy    | "Anvil"     | "cog"       | :switch
}

type Firm = acme | bolt | cog | dud  // Dud makes nothing.

// With so few days, many pairs are exactly a year apart, or a year and a day.
data Day { year: Year, day: DayOfJune }
type Year = Int where 2025 <= it <= 2029
type DayOfJune = Int where 14 <= it <= 16

data Written { who: Who, part: Part, stars: Stars, on: Day, edited: Day? }
data Favor { who: Who, firm: Firm, on: Day, lasting: Lasting }
type Lasting = one_day | until(Day) | still_going

// A firm is a partner in a part.
data Deal { part: Part, firm: Firm, role: PartnerRole, first: Day?, last: Day? }

data Club { reviews: List<Written>, favors: List<Favor>, deals: List<Deal> }

// Days can be compared as these numbers, in which a year is 100.
fn number(day: Day) -> Int { day.year * 100 + day.day }

fn ends(favor: Favor) -> (Day, Day) {
  other = if favor.lasting is :until(day) { day } else { favor.on }
  if number(other) < number(favor.on) { (other, favor.on) } else { (favor.on, other) }
}

// ## The plain version

fn Club.deal(self, part: Part, firm: Firm) -> Deal? {
  @deals.first_where(deal => deal.part == part and deal.firm == firm)
}

fn Club.is_marked_by(self, review: Written, favor: Favor) -> Bool {
  (first, last) = ends(favor)
  days = [review.on, review.edited else review.on].filter(
    day => number(first) - 100 <= number(day)
      and (favor.lasting is :still_going or number(day) <= number(last) + 100)
  )

  if favor.who != review.who { return false }
  if favor.firm.name == review.part.maker { return not days.is_empty() }
  deal = @deal(review.part, favor.firm) else return false
  days.any(
    day => number(deal.first else day) - 100 <= number(day) <= number(deal.last else day) + 100
  )
}

fn Club.independent(self) -> List<Written> {
  @reviews.filter(review => not @favors.any(favor => @is_marked_by(review, favor)))
}

fn hundredths(reviews: [Written]) -> Int? {
  if reviews.is_empty() { return none }
  (100.0 * F64(reviews.sum(review => Int(review.stars))) / F64(reviews.size)).round().to_int()
}

fn rating(reviews: [Written], part: Part) -> Int? {
  hundredths(reviews.filter(review => review.part == part))
}

fn place(reviews: [Written], part: Part, rivals: [Part]) -> Int? {
  best_first = rivals.filter_map(other => rating(reviews, other)).sorted().reversed()
  1 + (try best_first.find(try rating(reviews, part)))
}

fn places_lost(club: Club, part: Part, rivals: [Part]) -> Int? {
  (try place(club.independent(), part, rivals)) - (try place(club.reviews, part, rivals))
}

// ## Comparing them

test "a club agrees with the plain version" (
  drafts: List<Written>,
  favors: List<Favor>,
  deals: List<Deal>,
) {
  expect_agreement(club_of(drafts, favors, deals))
}

// Generated lists are mostly short, and products only overtake each other in a busy club.
test "a busy club agrees with the plain version" (
  drafts: [Written; 40],
  favors: [Favor; 5],
  deals: [Deal; 10],
) {
  expect_agreement(club_of(drafts, favors, deals))
}

// A later review or deal takes the place of an earlier one, and a part's own maker makes no deal.
fn club_of(drafts: [Written], favors: [Favor], deals: [Deal]) -> Club {
  valid = deals.filter(deal => deal.firm.name != deal.part.maker).map(deal => {
    is_backward = deal.first is some(a) and deal.last is some(b) and number(b) < number(a)
    if is_backward { Deal { ..deal, first: deal.last, last: deal.first } } else { deal }
  })

  Club {
    reviews: Map.of(drafts, review => ((review.who, review.part), review)).values(),
    favors,
    deals: Map.of(valid, deal => ((deal.part, deal.firm), deal)).values(),
  }
}

fn expect_agreement(club: Club) {
  db = saved(club)
  for category in [none, some(Category.switch), some(Category.keycaps)] {
    expect_board(db, category, club)
  }

  expect_makers(db, club)
  for part in Part.all {
    page = products.page(db, part.name)
    expect rankings.board(db, none).standings.has(page.standing)
    expect page.partners.map(it => (it.company.id, it.terms)) == Firm.all.filter_map(
      firm => club.deal(part, firm).map(deal => (Text(firm.name), terms_of(deal)))
    )
    expect_marks(page.reviews, part, club)
  }
}

fn expect_board(db: State, category: Category?, club: Club) {
  (board, reviews) = (rankings.board(db, category), club.reviews)
  rivals = Part.all.filter(part => (category else part.category) == part.category)
  best_first = rivals.sorted_by(part => (-(rating(reviews, part) else 0), part.title.lower_ascii()))
  expect board.standings.map(it => it.id) == best_first.map(part => Text(part.name))

  for i, part in best_first {
    standing = board.standings[i]
    expect standing.maker.id == part.maker
    expect standing.places_lost == places_lost(club, part, rivals)
    for (score, counted) in [(standing.all, reviews), (standing.independent, club.independent())] {
      expect score.count == counted.count(review => review.part == part)
      expect score.rating?.units == rating(counted, part)
      expect score.place == place(counted, part, rivals)
    }
  }

  // Equal falls stay in the ranking's order.
  var drops = List<Text>()
  for fall in reverse 1..rivals.size {
    for part in best_first {
      if places_lost(club, part, rivals) == fall { drops.push(part.name) }
    }
  }

  expect board.drops.map(it => it.id) == drops
}

fn expect_makers(db: State, club: Club) {
  Club { reviews, favors, deals } = club
  (summaries, independent) = (makers.summaries(db), club.independent())
  expect summaries.map(it => it.id) == Firm.all.map(firm => Text(firm.name))
  for summary in summaries {
    own = reviews.filter(review => review.part.maker == summary.id)
    marked = own.filter(review => not independent.has(review))
    expect summary.products == Part.all.count(part => part.maker == summary.id)
    expect (summary.reviews, summary.marked) == (own.size, marked.size)
    expect summary.marked_average?.units == hundredths(marked)
    expect summary.independent_average?.units
      == hundredths(own.filter(review => independent.has(review)))
    expect summary.tied_members
      == Who.all.count(who => favors.any(it => it.who == who and it.firm.name == summary.id))

    page = makers.page(db, summary.id)
    expect page.summary == summary
    expect page.standings
      == rankings.board(db, none).standings.filter(it => it.maker.id == summary.id)
    expect page.ties.size == favors.count(favor => favor.firm.name == summary.id)

    own_deals = deals.filter(deal => deal.firm.name == summary.id)
    expect summary.partner_products == own_deals.size and page.partnerships.size == own_deals.size
    for deal in own_deals {
      row = page.partnerships.first_where(it => it.standing.id == deal.part.name)
        else panic("it isn't shown")
      expect row.role == deal.role and rankings.board(db, none).standings.has(row.standing)
      expect row.marked == reviews.count(review => {
        review.part == deal.part
          and favors.any(it => it.firm == deal.firm and club.is_marked_by(review, it))
      })
    }
  }
}

fn expect_marks(shown: [ShownReview], part: Part, club: Club) {
  (reviews, favors) = (club.reviews.filter(review => review.part == part), club.favors)
  expect shown.size == reviews.size
  for review in reviews {
    card = shown.first_where(it => it.author.id == review.who.name) else panic("it isn't shown")
    var tie_ids = List<Text>()
    for i, favor in favors {
      if club.is_marked_by(review, favor) { tie_ids.push("{i}") }
    }

    expect card.is_marked == not tie_ids.is_empty()
    named = min(tie_ids.size, 5)
    expect card.marked_by.map(it => it.tie.id).sorted() == tie_ids.sorted()[..named]
    expect card.more_ties == tie_ids.size - named
    for it in card.marked_by {
      firm = favors[it.tie.id.to_int() else never].firm
      expect it.tie.maker.id == firm.name and it.role == club.deal(part, firm)?.role
    }
  }
}

fn saved(club: Club) -> State {
  Club { reviews, favors, deals } = club
  var db = State {}
  for firm in Firm.all {
    db.makers.put(firm.name, Maker { name: Name.of(firm.name) else never })
  }

  for part in Part.all {
    db.products.put(part.name, Product {
      name: part.title,
      maker_id: part.maker,
      category: part.category,
      color: :red,
      summary: "",
      partners: Map.of(
        deals.filter(deal => deal.part == part),
        deal => (Text(deal.firm.name), terms_of(deal)),
      ),
    })
  }

  for i, review in reviews {
    db.reviews.put("{i}", Review {
      product_id: review.part.name,
      author_id: review.who.name,
      stars: review.stars,
      text: "Words.",
      written_on: date(review.on),
      edited_on: if review.edited is some(day) { [date(day)] } else { [] },
    })
  }

  for i, favor in favors {
    (first, last) = ends(favor)
    db.ties.put("{i}", Tie {
      member_id: favor.who.name,
      maker_id: favor.firm.name,
      kind: :gift,
      period: Period {
        first: date(first),
        last: if favor.lasting is :still_going { none } else { some(date(last)) },
      },
      note: "",
      declared_on: Date { year: 2035, month: 1, day: 1 },
    })
  }

  db
}

fn terms_of(deal: Deal) -> Terms {
  Terms { role: deal.role, first: deal.first.map(date), last: deal.last.map(date) }
}

fn date(day: Day) -> Date { Date.of(day.year, 6, day.day) else never }
