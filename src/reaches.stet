// The days on which each member's reviews of each maker are marked. A query that rates products
// works these out once, so that it doesn't read a member's ties again for each of their reviews.
import time { Date }
import ../share/period { Span }
import ./marks { is_within_a_year, should_be_marked, should_mark }
import ./state { Review, State }

// Spans that overlap are merged. Each is two years or more, so a list stays short.
pub type Reaches { by_member_and_maker: Map<(Text, Text), List<Span>> = Map() }

pub fn Reaches.of(db: State) -> Reaches {
  claim result.are_of(db)

  var reaches = Reaches {}
  ties = db.ties.all().to_list()
  for i, (_, tie) in ties {
    invariant every member_id: Text, maker_id: Text, day: Date {
      reaches.have(member_id, maker_id, day) == any (_, done) in ties[..i] {
        done.member_id == member_id and done.maker_id == maker_id and is_within_a_year(done, day)
      }
    }

    reaches.add(tie.member_id, tie.maker_id, tie.period.reach())
  }

  prove every review: Review, maker_id: Text {
    reaches.mark(review, maker_id) == should_be_marked(db, review, maker_id)
  } by {
    marked_by_a_row(db, review, maker_id)
  }

  reaches
}

// Whether this review of a product by that maker is marked.
pub fn Reaches.mark(self, review: Review, maker_id: Str) -> Bool {
  spans = @by_member_and_maker.get((review.author_id, Text(maker_id))) else return false
  covers(spans, review.written_on) or review.edited_on.any(day => covers(spans, day))
}

pub spec fn Reaches.are_of(self, db: State) -> Bool {
  every review: Review, maker_id: Text {
    @mark(review, maker_id) == should_be_marked(db, review, maker_id)
  }
}

fn Reaches.add(edit self, member_id: Text, maker_id: Text, reach: Span) {
  claim every member: Text, maker: Text, day: Date {
    @have(member, maker, day)
      == ((old self).have(member, maker, day)
        or (member == member_id and maker == maker_id and reach.has(day)))
  }

  key = (member_id, maker_id)
  @by_member_and_maker[key] = merged(@by_member_and_maker.get(key) else [], reach)
}

spec fn Reaches.have(self, member_id: Text, maker_id: Text, day: Date) -> Bool {
  @by_member_and_maker.get((member_id, maker_id)) is some(spans) and covers(spans, day)
}

fn covers(spans: [Span], day: Date) -> Bool { spans.any(span => span.has(day)) }

fn merged(spans: [Span], added: Span) -> List<Span> {
  claim every day: Date {
    covers(result, day) == (covers(spans, day) or added.has(day))
  }

  var joined = added, apart = List<Span>()
  for i, span in spans {
    invariant every day: Date {
      (covers(apart, day) or joined.has(day)) == (covers(spans[..i], day) or added.has(day))
    }

    if span.last < joined.first or joined.last < span.first {
      apart.push(span)
    } else {
      joined = Span { first: min(span.first, joined.first), last: max(span.last, joined.last) }
    }
  }

  apart + [joined]
}

proof fn marked_by_a_row(db: State, review: Review, maker_id: Str) {
  claim should_be_marked(db, review, maker_id)
    == any (_, tie) in db.ties.entries() { should_mark(tie, review, maker_id) }
}
