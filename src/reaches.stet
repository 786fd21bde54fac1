// The days on which each member's ties to each company reach. A query that rates products
// works these out once, so that it doesn't read a member's ties again for each of their reviews.
import time { Date }
import ../share/period { Span }
import ./marks { is_within_a_year, should_be_marked, should_be_marked_through, counts_on }
import ./state { Product, Review, State }

// Spans that overlap are merged. Each is two years or more, so a list stays short.
pub type Reaches { by_member_and_maker: Map<(Text, Text), List<Span>> = Map() }

pub fn Reaches.of(db: State) -> Reaches {
  claim result.are_of(db)

  var reaches = Reaches {}
  ties = db.ties.all().to_list()
  for i, (_, tie) in ties {
    invariant every member_id: Text, maker_id: Text, day: Date {
      reaches.have(member_id, maker_id, day) == any (_, done) in ties[..i] {
        done.member_id == member_id and done.maker_id == maker_id and is_within_a_year(done, day)
      }
    }

    reaches.add(tie.member_id, tie.maker_id, tie.period.reach())
  }

  prove reaches.have_the_days_of(db)
  prove every review: Review, product: Product, id: Text {
    reaches.mark_through(review, product, id) == should_be_marked_through(db, review, product, id)
  } by {
    marked_by_a_row(reaches, db, review, product, id)
  }

  prove every review: Review, product: Product {
    reaches.mark(review, product) == should_be_marked(db, review, product)
  } by {
    marked_by_a_company(reaches, db, review, product)
  }

  reaches
}

// Whether this review of that product is marked.
pub fn Reaches.mark(self, review: Review, product: Product) -> Bool {
  @mark_days(review.author_id, product, review.written_on, review.edited_on)
}

// Whether the member's review of the product would be marked, if it had these days.
pub fn Reaches.mark_days(
  self,
  member_id: Text,
  product: Product,
  written_on: Date,
  edited_on: [Date],
) -> Bool {
  @mark_days_through(member_id, product, product.maker_id, written_on, edited_on)
    or product.partners.any(
      (id, _) => @mark_days_through(member_id, product, id, written_on, edited_on)
    )
}

// Whether a tie to this one company marks the review.
pub fn Reaches.mark_through(self, review: Review, product: Product, company_id: Str) -> Bool {
  @mark_days_through(review.author_id, product, company_id, review.written_on, review.edited_on)
}

fn Reaches.mark_days_through(
  self,
  member_id: Text,
  product: Product,
  company_id: Str,
  written_on: Date,
  edited_on: [Date],
) -> Bool {
  claim result
    == ((@have(member_id, Text(company_id), written_on)
        and counts_on(product, company_id, written_on))
      or any day in edited_on {
        @have(member_id, Text(company_id), day) and counts_on(product, company_id, day)
      })

  spans = @by_member_and_maker.get((member_id, Text(company_id))) else return false
  company_days = marks.company_reach(product, company_id) else return false
  (covers(spans, written_on) and company_days.has(written_on))
    or edited_on.any(day => covers(spans, day) and company_days.has(day))
}

pub spec fn Reaches.are_of(self, db: State) -> Bool {
  (every review: Review, product: Product {
    @mark(review, product) == should_be_marked(db, review, product)
  })
    and every review: Review, product: Product, id: Text {
      @mark_through(review, product, id) == should_be_marked_through(db, review, product, id)
    }
}

fn Reaches.add(edit self, member_id: Text, maker_id: Text, reach: Span) {
  claim every member: Text, maker: Text, day: Date {
    @have(member, maker, day)
      == ((old self).have(member, maker, day)
        or (member == member_id and maker == maker_id and reach.has(day)))
  }

  key = (member_id, maker_id)
  @by_member_and_maker[key] = merged(@by_member_and_maker.get(key) else [], reach)
}

spec fn Reaches.have(self, member_id: Text, maker_id: Text, day: Date) -> Bool {
  @by_member_and_maker.get((member_id, maker_id)) is some(spans) and covers(spans, day)
}

fn covers(spans: [Span], day: Date) -> Bool { spans.any(span => span.has(day)) }

fn merged(spans: [Span], added: Span) -> List<Span> {
  claim every day: Date {
    covers(result, day) == (covers(spans, day) or added.has(day))
  }

  var joined = added, apart = List<Span>()
  for i, span in spans {
    invariant every day: Date {
      (covers(apart, day) or joined.has(day)) == (covers(spans[..i], day) or added.has(day))
    }

    if span.last < joined.first or joined.last < span.first {
      apart.push(span)
    } else {
      joined = Span { first: min(span.first, joined.first), last: max(span.last, joined.last) }
    }
  }

  apart + [joined]
}

spec fn Reaches.have_the_days_of(self, db: State) -> Bool {
  every member_id: Text, maker_id: Text, day: Date {
    @have(member_id, maker_id, day) == any (_, tie) in db.ties.entries() {
      tie.member_id == member_id and tie.maker_id == maker_id and is_within_a_year(tie, day)
    }
  }
}

proof fn marked_by_a_row(reaches: Reaches, db: State, review: Review, product: Product, id: Text) {
  require reaches.have_the_days_of(db)
  claim reaches.mark_through(review, product, id)
    == should_be_marked_through(db, review, product, id)

  prove should_be_marked_through(db, review, product, id) == any (_, tie) in db.ties.entries() {
    tie.maker_id == id and marks.should_mark(tie, review, product)
  }
}

// Only the maker and the partners can mark it.
proof fn marked_by_a_company(reaches: Reaches, db: State, review: Review, product: Product) {
  require every id: Text {
    reaches.mark_through(review, product, id) == should_be_marked_through(db, review, product, id)
  }

  claim reaches.mark(review, product) == should_be_marked(db, review, product)
}
