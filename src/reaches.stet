// The days on which each member's reviews of each maker are marked. A query that rates products
// works these out once, so that it doesn't read a member's ties again for each of their reviews.
import time { Date }
import ../share/period { Period }
import ./marks { should_be_marked }
import ./state { Review, State }

// Periods that overlap are merged. Each is two years or more, so a list stays short.
pub type Reaches { by_member_and_maker: Map<(Text, Text), List<Period>> = Map() }

pub fn Reaches.of(db: State) -> Reaches {
  claim result.are_of(db)

  var reaches = Reaches {}
  for (_, tie) in db.ties.all().to_list() {
    reaches.add(tie.member_id, tie.maker_id, tie.period.reach())
  }

  reaches
}

// Whether this review of a product by that maker is marked.
pub fn Reaches.mark(self, review: Review, maker_id: Str) -> Bool {
  periods = @by_member_and_maker.get((review.author_id, Text(maker_id))) else return false
  covers(periods, review.written_on) or review.edited_on.any(day => covers(periods, day))
}

pub spec fn Reaches.are_of(self, db: State) -> Bool {
  every review: Review, maker_id: Text {
    @mark(review, maker_id) == should_be_marked(db, review, maker_id)
  }
}

fn Reaches.add(edit self, member_id: Text, maker_id: Text, reach: Period) {
  key = (member_id, maker_id)
  @by_member_and_maker[key] = merged(@by_member_and_maker.get(key) else [], reach)
}

fn covers(periods: [Period], day: Date) -> Bool { periods.any(period => period.has(day)) }

fn merged(periods: [Period], added: Period) -> List<Period> {
  claim every day: Date {
    covers(result, day) == (covers(periods, day) or added.has(day))
  }

  var joined = added, apart = List<Period>()
  for period in periods {
    if period.last < joined.first or joined.last < period.first {
      apart.push(period)
    } else {
      joined = Period {
        first: min(period.first, joined.first),
        last: max(period.last, joined.last),
      }
    }
  }

  apart + [joined]
}
