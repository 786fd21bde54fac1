// Plays generated histories on the real server, and after each step compares what a visitor reads
// with a plain record. That covers what the proofs take as given: who is calling, what day it is,
// and what's read back after a crash.
import calls { Edit, Seen }
import time { Date }
import server/scenarios { Call, TestClient, anonymous, kill, start }
import ./actions { joined, listed, signed_in, skip_to }
import ./catalog { Details }
import ./main { play }
import ./moderation
import ./partners { Effect }
import ./products
import ./readings { listing, log_size, partners_of }
import ./reviews { Opinion, ReviewContent }
import ./state { Note, Stars, Terms }
import ./ties { Declaration, Length }

type Who = ann | bo | admin
type Part = red | blue
type Firm = acme | bolt

// A tie's day is given from today, so that many are a year from a review, or a year and a day.
type Offset = Int where -1 <= it <= 1

data Distance { years: Offset, days: Offset }

// A `Pick` chooses among the reviews or the ties that there are.
type Pick = Int where 0 <= it <= 3

type Step =
  | write(Who, Part, Stars)
  | change(Who, Pick, Stars)
  | delete(Who, Pick)
  | take_down(Who, Pick)
  | declare(Who, Firm, years: Offset, days: Offset)
  | hire(Who, Firm, years: Offset, days: Offset)
  | end_tie(Who, Pick, last: Distance)
  | remove_tie(Who, Pick)
  | change_maker(Who, Part, Firm)
  | set_partner(Who, Part, first: Distance?, last: Distance?)
  | remove_partner(Who, Part)
  | next_day
  | next_year
  | crash

// Every day is in June, and is written as a number in which a year is 100.
data PlainReview { id: Text, who: Who, part: Part, stars: Stars }
data PlainTie { id: Text, who: Who, firm: Firm, first: Int, last: Int?, ended: Int? = none }

// With two firms, a part's partner can only be the one that doesn't make it.
data PlainPartner { first: Int?, last: Int? }

data World {
  today: Int = 2027_05,
  clients: List<TestClient>,
  firm_ids: List<Text>,
  part_ids: List<Text>,
  makers: List<Firm> = [:acme, :acme],
  partners: List<PlainPartner?> = [none, none],
  reviews: List<PlainReview> = [],
  writings: List<(Who, Part, Int)> = [],  // each day on which anyone wrote, whatever came of it
  ties: List<PlainTie> = [],
  log_size: Int = 0,
}

fn date(day: Int) -> Date { Date.of(day / 100, 6, day % 100) else never }
fn opinion(stars: Stars) -> Opinion { Opinion { stars, text: "Words." } }

fn PlainReview.seen(self) -> Seen<ReviewContent> {
  Seen.of(ReviewContent { id: @id, opinion: opinion(@stars) })
}

fn picked(size: Int, pick: Pick) -> Int? {
  if size > 0 { some(pick % size) } else { none }
}

test "the server agrees with a plain record, whatever happens" (steps: [Step; 20]) with scenarios {
  set_time_limit(2m)
  play(() => {
    var world = new_world()
    for step in steps {
      world.play_step(step)
      world.expect_agreement()
    }
  })
}

// Few of those histories get as far as a partner whose dates decide a mark, so these begin with
// one.
test "the server agrees with a plain record, once there's a partner" (
  last: Distance,
  steps: [Step; 12],
) with scenarios {
  set_time_limit(2m)
  play(() => {
    var world = new_world()
    opening = [
      Step.hire(:ann, :bolt, 0, 0),
      :declare(:bo, :bolt, 0, 0),
      :set_partner(:admin, :red, none, last),
    ]
    for step in opening[..] + steps[..] {
      world.play_step(step)
      world.expect_agreement()
    }
  })
}

// Nor do many get to a last day that decides one. Here Ann has two jobs to end, which began just
// over a year ago, and she tries that after every step.
test "the server agrees with a plain record about which last days it takes" (
  firms: [Firm; 2],
  is_deleted: Bool,
  rounds: [(Step, Pick, Offset); 5],
) with scenarios {
  set_time_limit(2m)
  play(() => {
    var world = new_world()
    world.play_step(:set_partner(:admin, :red, none, none))
    for i, firm in firms {
      world.declare(:ann, firm, world.today - 102 - i, :still_going)
    }

    if is_deleted { world.play_step(:delete(:ann, 0)) }
    for (step, pick, days) in rounds {
      world.play_step(step)
      world.play_step(:end_tie(:ann, pick, Distance { years: -1, days }))
      world.expect_agreement()
    }
  })
}

// All that can happen to Ann's review of Red while no moderator removes a tie or changes the
// catalog.
type Dodge =
  | write(Stars)
  | change(Stars)
  | delete
  | take_down
  | end_tie(Distance)
  | next_year
  | crash

// This doesn't ask the plain record what's marked.
test "nothing that a member does clears their mark" (is_hired: Bool, firm: Firm, dodges: [Dodge; 8])
    with scenarios {
  set_time_limit(2m)
  play(() => {
    var world = new_world()
    if firm is :bolt {
      world.play_step(:set_partner(:admin, :red, none, Distance { years: 0, days: 0 }))
    }

    world.play_step(if is_hired { :hire(:ann, firm, -1, -1) } else { :declare(:ann, firm, 0, 0) })
    for dodge in dodges[..] + [Dodge.write(5)] {
      pick = Pick.of(world.reviews.find_where(it => it.who is :ann) else 0) else never
      world.play_step(match dodge {
        :write(stars) => :write(:ann, :red, stars)
        :change(stars) => :change(:ann, pick, stars)
        :delete => :delete(:ann, pick)
        :take_down => :take_down(:admin, pick)
        :end_tie(last) => :end_tie(:ann, 0, last)
        :next_year => :next_year
        :crash => :crash
      })

      page = anonymous().send(Server.products.page(world.part_ids[Int(Part.red)]))
      expect page.reviews.all(it => it.is_marked == (it.author.name == "ann"))
      expect page.standing.independent.count == world.reviews.count(it => it.who is :bo)
    }
  })
}

fn new_world() -> World {
  (_, _, admin) = (joined("ann"), joined("bo"), signed_in("admin"))
  firm_ids = [
    admin.send(Server.catalog.add_maker("Acme")),
    admin.send(Server.catalog.add_maker("Bolt")),
  ]
  part_ids = [listed(admin, firm_ids[0], "Red"), listed(admin, firm_ids[0], "Blue")]
  var world = World { clients: [], firm_ids, part_ids }
  world.move_on(0)

  // So that most later steps have something to act on.
  world.play_step(:write(:ann, :red, 5))
  world.play_step(:write(:bo, :red, 2))
  world
}

fn World.move_on(edit self, days: Int) {
  @today += days
  skip_to("{date(@today)}")
  @clients = Who.all.map(who => signed_in(who.name))
}

// Expects the call to work if it's allowed, and otherwise to be refused. Returns whether it was.
fn works(call: Call, is_allowed: Bool) -> Bool {
  status = call.send().status()
  expect if is_allowed { status < 300 } else { 400 <= status < 500 }
  is_allowed
}

fn World.play_step(edit self, step: Step) {
  match step {
    :write(who, part, stars) => {
      (client, writing) =
        (@clients[Int(who)], Server.reviews.write(@part_ids[Int(part)], opinion(stars)))
      if @reviews.any(it => it.who == who and it.part == part) {
        expect client.send(writing) fails e and e.kind is :invalid
      } else {
        @reviews.push(PlainReview { id: client.send(writing), who, part, stars })
        @writings.push((who, part, @today))
      }
    }
    :change(who, pick, stars) => {
      edit review = @reviews[picked(@reviews.size, pick) else return]
      changing = Server.reviews.change(review.id, Edit.of(opinion(review.stars), opinion(stars)))
      if works(@clients[Int(who)].new_call(changing), review.who == who) and stars != review.stars {
        review.stars = stars
        @writings.push((who, review.part, @today))
      }
    }
    :delete(who, pick) => {
      at = picked(@reviews.size, pick) else return
      deleting = Server.reviews.delete(@reviews[at].seen())
      if works(@clients[Int(who)].new_call(deleting), @reviews[at].who == who) {
        @reviews.remove(at)
      }
    }
    :take_down(who, pick) => {
      at = picked(@reviews.size, pick) else return
      taking_down = Server.moderation.take_down_review(@reviews[at].seen(), "Spam.")
      if works(@clients[Int(who)].new_call(taking_down), who is :admin) {
        @reviews.remove(at)
        @log_size += 1
      }
    }
    :declare(who, firm, years, days) => @declare(who, firm, @today + 100 * years + days, :one_day)
    :hire(who, firm, years, days) => @declare(who, firm, @today + 100 * years + days, :still_going)
    :end_tie(who, pick, last) => @end_tie(who, picked(@ties.size, pick) else return, @day_at(last))
    :remove_tie(who, pick) => {
      at = picked(@ties.size, pick) else return
      removing = Server.moderation.remove_tie(@ties[at].id, "A slip.")
      if works(@clients[Int(who)].new_call(removing), who is :admin) {
        @ties.remove(at)
        @log_size += 1
      }
    }
    :change_maker(who, part, firm) => {
      shown = listing(@clients[Int(Who.admin)], @part_ids[Int(part)])
      moved = Details { ..shown.details, maker_id: @firm_ids[Int(firm)] }
      moving = Server.catalog.edit_product(shown.id, Edit.of(shown.details, moved))
      is_partner = @partners[Int(part)] is not none and firm == @other_firm(part)
      if works(@clients[Int(who)].new_call(moving), who is :admin and not is_partner)
          and @makers[Int(part)] != firm {
        @makers[Int(part)] = firm
        @log_size += 1
      }
    }
    :set_partner(who, part, first, last) => {
      (a, b) = (first.map(it => @day_at(it)), last.map(it => @day_at(it)))
      is_backward = a is some(from) and b is some(to) and to < from
      @set_partner(
        who,
        part,
        if is_backward {
          PlainPartner { first: b, last: a }
        } else {
          PlainPartner { first: a, last: b }
        },
      )
    }
    :remove_partner(who, part) => if @partners[Int(part)] is not none {
      @set_partner(who, part, none)
    }
    :next_day => @move_on(1)
    :next_year => @move_on(100)
    :crash => {
      kill()
      start([])
    }
  }
}

fn World.declare(edit self, who: Who, firm: Firm, first: Int, length: Length) {
  last = if length is :one_day { some(first) } else { none }
  latest = if length is :one_day { @today + 100 } else { @today }
  client = @clients[Int(who)]
  declaring = Server.ties.declare(Declaration {
    maker_id: @firm_ids[Int(firm)],
    kind: :gift,
    first_day: date(first),
    length,
    note: Note(" \u{2800}".repeat(@ties.size)),  // These all differ, but each is the same as none.
  })

  if first > latest
      or @ties.any(it => (it.who, it.firm, it.first, it.last) == (who, firm, first, last)) {
    expect client.send(declaring) fails e and e.kind is :invalid
  } else {
    @ties.push(PlainTie { id: client.send(declaring), who, firm, first, last })
  }
}

// Any day from the first to today will do, unless a mark would go, even a removed review's.
fn World.end_tie(edit self, who: Who, at: Int, last: Int) {
  (tie, were_marked) = (copy @ties[at], @marked_writers())
  @ties[at] = PlainTie { ..tie, last, ended: @today }
  is_allowed = tie.who == who
    and tie.last is none
    and tie.first <= last <= @today
    and @marked_writers() == were_marked
  if not works(@clients[Int(who)].new_call(Server.ties.end(tie.id, date(last))), is_allowed) {
    @ties[at] = tie
  }
}

fn World.marked_writers(self) -> Set<(Who, Part)> {
  Set.of(@writings.filter(it => @marks_day(it.0, it.1, it.2)).map(it => (it.0, it.1)))
}

fn World.day_at(self, distance: Distance) -> Int { @today + 100 * distance.years + distance.days }

fn World.other_firm(self, part: Part) -> Firm {
  if @makers[Int(part)] is :acme { :bolt } else { :acme }
}

fn terms_of(partner: PlainPartner) -> Terms {
  Terms { role: :vendor, first: partner.first.map(date), last: partner.last.map(date) }
}

// Adds, changes or removes it, and expects what the admin was told beforehand to come true.
fn World.set_partner(edit self, who: Who, part: Part, partner: PlainPartner?) {
  (client, part_id, firm_id) =
    (@clients[Int(who)], @part_ids[Int(part)], @firm_ids[Int(@other_firm(part))])
  (previous, terms) = (@partners[Int(part)].map(terms_of), partner.map(terms_of))
  told = @clients[Int(Who.admin)].send(Server.partners.effect(part_id, firm_id, terms))
  call = match (previous, terms) {
    (none, some(to)) => client.new_call(Server.partners.add(part_id, firm_id, to))
    (some(from), some(to)) =>
      client.new_call(Server.partners.change(part_id, firm_id, Edit.of(from, to), "Why."))
    (_, none) => client.new_call(Server.partners.remove(Seen.of(partners_of(part_id)[0]), "Why."))
  }

  is_in_time = [partner?.first, partner?.last].all(day => (day else 0) <= @today + 100)
  if not works(call, who is :admin and is_in_time) { return }

  were_marked = @reviews.filter(review => @is_marked(review))
  @partners[Int(part)] = partner
  if terms != previous { @log_size += 1 }
  expect told == Effect {
    marked: @reviews.count(review => @is_marked(review) and not were_marked.has(review)),
    cleared: were_marked.count(review => not @is_marked(review)),
  }
}

fn World.marks_day(self, who: Who, part: Part, day: Int) -> Bool {
  @has_tie(who, @makers[Int(part)], day)
    or (@partners[Int(part)] is some(partner)
      and (partner.first else day) - 100 <= day <= (partner.last else day) + 100
      and @has_tie(who, @other_firm(part), day))
}

fn World.has_tie(self, who: Who, firm: Firm, day: Int) -> Bool {
  @ties.any(
    tie => tie.who == who
      and tie.firm == firm
      and tie.first - 100 <= day <= (tie.last else day) + 100
  )
}

fn World.days_of(self, who: Who, part: Part) -> List<Int> {
  Set.of(@writings.filter(it => (it.0, it.1) == (who, part)).map(it => it.2)).into_list()
}

fn World.is_marked(self, review: PlainReview) -> Bool {
  @days_of(review.who, review.part).any(day => @marks_day(review.who, review.part, day))
}

fn World.expect_agreement(self) {
  visitor = anonymous()
  expect log_size() == @log_size
  expect visitor.send(Server.ties.register())
      .map(it => (it.id, it.period.last, it.last_day_given_on))
      .sorted_by(it => it.0)
    == @ties.map(it => (it.id, it.last.map(date), it.ended.map(date))).sorted_by(it => it.0)

  for part in Part.all {
    page = visitor.send(Server.products.page(@part_ids[Int(part)]))

    // A review that's written again keeps its place, as one that's edited does.
    own = @reviews
      .filter(review => review.part == part)
      .sorted_by(review => @writings.find_where(it => (it.0, it.1) == (review.who, part)) else 0)
      .reversed()
    expect page.reviews.map(it => [it.written_on] + it.edited_on)
      == own.map(it => @days_of(it.who, part).map(date))
    expect page.reviews.map(it => (it.content.id, it.content.opinion.stars, it.is_marked))
      == own.map(it => (it.id, it.stars, @is_marked(it)))
    expect page.partners.first()?.terms == @partners[Int(part)].map(terms_of)
    expect page.standing.all.count == own.size
    expect page.standing.independent.count == own.count(review => not @is_marked(review))
  }

  for who in Who.all {
    is_removed = not @reviews.any(it => it.who == who and it.part is :red)
    days = if is_removed { @days_of(who, :red) + [@today] } else { [@today] }
    warning = @clients[Int(who)].send(Server.reviews.warning(@part_ids[Int(Part.red)]))
    expect (warning is not none) == days.any(day => @marks_day(who, :red, day))
  }
}
