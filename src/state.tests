// These tests break each rule on purpose. The mutations never do, so nothing else would notice if a
// rule were weakened or removed.
import ./main { day }

const today = "2027-03-01"

// Acme makes Red, which Ann has reviewed, and Cy once did. Ann has two ties to Cog, which makes
// nothing.
fn sample_state() -> State {
  var sample = State {}
  sample.names.insert("cy", "Cy")
  sample.makers.insert("acme", Maker { name: "Acme" })
  sample.products.insert("red", switch_by("acme"))
  sample.reviews.insert("ann's", review_by("ann", "2026-01-01", ["2026-02-02"]))
  sample.kept_days.insert(("red", "cy"), cys_days)
  sample.makers.insert("cog", Maker { name: "Cog" })
  sample.ties.insert("tie", tie_of("ann", "2026-01-01"))
  sample.ties.insert("job", job_until(none))
  sample.log.insert(("old tie", "1"), entry_by("mod", "2026-01-01"))
  sample
}

// What the log should say about removing Ann's tie or her review, or about moving Red to Cog.
const anns_tie = RemovedTie {
  member_id: "ann",
  maker: "Cog",
  kind: :gift,
  period: tie_of("ann", today).period,
  reason: "A slip.",
}

const anns_review = RemovedReview { member_id: "ann", product: "Red", stars: 5, reason: "Spam." }
const move_to_cog = ChangedMaker { product: "Red", from: "Acme", to: "Cog" }

table true_action(subject_id: Str) -> Action {
  "tie"   => :removed_tie(anns_tie)
  "ann's" => :removed_review(anns_review)
  else    => :changed_maker(move_to_cog)
}

fn entry_by(moderator_id: Str, on: Str = today, action: Action = true_action("tie")) -> LogEntry {
  LogEntry { moderator_id, on: day(on), action }
}

// Whether the rules allow the edit, when the user also logs what befits `subject_id`.
fn is_allowed_if_logged(user_id: Str, subject_id: Str, make_edit: fn(edit State)) -> Bool {
  is_allowed(user_id, db => {
    make_edit(edit db)
    db.log.put((subject_id, "new"), entry_by(user_id, action: true_action(subject_id)))
  })
}

fn tie_of(member_id: Str, declared: Str) -> Tie {
  period = Period { first: day("2025-05-05"), last: day("2025-05-05") }
  Tie { member_id, maker_id: "cog", kind: :gift, period, note: "", declared_on: day(declared) }
}

fn review_by(author_id: Str, written: Str, edited: [Str] = []) -> Review {
  Review {
    product_id: "red",
    author_id,
    stars: 5,
    text: "Nice.",
    written_on: day(written),
    edited_on: edited.map(day),
  }
}

const anns_days = KeptDays {
  review_id: "ann's",
  written_on: day("2026-01-01"),
  edited_on: [day("2026-02-02")],
}

const cys_days = KeptDays { ..anns_days, review_id: "cy's" }

fn remove_anns(edit db: State, kept: KeptDays = anns_days) {
  db.reviews.remove("ann's")
  db.kept_days.put(("red", "ann"), kept)
}

fn switch_by(maker_id: Str, name: SavedName = "Red") -> Product {
  Product { name, maker_id, category: :switch, color: :red, summary: "" }
}

fn is_allowed(user_id: Str, make_edit: fn(edit State)) -> Bool {
  broken_rule(user_id, make_edit) is none
}

// The first rule that this user would break by this edit. The moderator's id is "mod", and the
// admin's is "admin".
fn broken_rule(user_id: Str, make_edit: fn(edit State)) -> Text? {
  var after = sample_state()
  before = copy after
  make_edit(edit after)
  rule_broken_by(user_id, before, after)
}

fn rule_broken_by(user_id: Str, before: State, after: State) -> Text? {
  role = match user_id {
    "mod" => Role.moderator
    "admin" => Role.admin
    else => Role.member
  }

  var tx = saved_state.fake_tx(user_id, day(today).start_of_day(), role.rank())
  saved_state.run_rules(before, after, edit tx)
  tx.broken_rule.map(broken => "{broken.text()}")
}

test "a visitor can change nothing, even in their own empty name" {
  rule = "a visitor can change nothing"
  expect broken_rule("", db => db.names.put("", "Nobody")) == rule
  expect broken_rule("", db => db.reviews.put("new", review_by("", today))) == rule
  expect broken_rule("", db => db.ties.put("new", tie_of("", today))) == rule
  expect is_allowed("", _ => {})
}

// ## Names

test "only a moderator can set someone else's name, and only until they've joined" {
  expect is_allowed("ann", db => db.names.put("ann", "Ann"))
  expect not is_allowed("bo", db => db.names.put("ann", "Ann"))

  (is_moderator, is_invited) = (each(false, true), each(false, true))
  actor = Actor { id: "bo", is_moderator, is_admin: is_moderator, today: day(today) }
  cy = members.Member { id: "cy", name: "cy@example.com", role: 0, invited: is_invited }
  var renamed = sample_state(), nameless = sample_state()
  renamed.names.put("cy", "Zed")
  nameless.names.remove("cy")
  expect names_are_own(sample_state(), renamed, actor, _ => cy) == (is_moderator and is_invited)
  expect not names_are_own(sample_state(), nameless, actor, _ => cy)
  expect names_are_own(sample_state(), nameless, actor, _ => none) == is_moderator
}

test "nobody changes another member's name once they've joined" {
  name = SavedUserName.of(each("Zed", "CY")) else never
  expect not is_allowed(each("admin", "mod", "bo"), db => db.names.put("cy", name))
}

test "nobody takes another account's name, but an admin who is added by the settings" {
  (user, name) =
    (each("ann", "mod", "admin"), SavedUserName.of(each("Cy", " cY\u{200b}")) else never)
  refusal = if user == "admin" { none } else { some("nobody takes another account's name") }
  expect broken_rule(user, db => db.names.put(user, name)) == refusal
  expect is_allowed(user, db => db.names.put(user, "Cy K"))
}

const visible_names = "a new name can be seen"

test "no name is another's with an invisible character, or is nothing else" {
  hidden = each("\u{2800}", "\u{fffc}", "\u{3164}", "\u{202e}")
  apart = "no maker takes another's name, and no product that of another by its maker"
  expect broken_rule("ann", db => db.names.put("ann", SavedUserName("C{hidden}y")))
    == "nobody takes another account's name"
  expect broken_rule("mod", db => db.makers.put("new", Maker { name: SavedName("Acme{hidden}") }))
    == apart
  expect broken_rule("mod", db => db.makers.put("cog", Maker { name: SavedName("Acme{hidden}") }))
    == apart
  expect broken_rule(
    "mod",
    db => db.products.put("new", switch_by("acme", SavedName("Red{hidden}"))),
  ) == apart
  expect is_allowed("mod", db => db.products.put("new", switch_by("cog", SavedName("Red{hidden}"))))

  expect broken_rule("ann", db => db.names.put("ann", SavedUserName(hidden))) == visible_names
  expect broken_rule("mod", db => db.makers.put("new", Maker { name: SavedName(hidden) }))
    == visible_names
  expect broken_rule("mod", db => db.products.put("new", switch_by("acme", SavedName(hidden))))
    == visible_names
}

test "a product keeps a name that's already saved, but can't take it to a maker that has it" {
  var before = sample_state()
  before.products.insert("twin", switch_by("acme", "Red\u{2800}"))
  before.products.insert("nameless", switch_by("acme", "\u{2800}"))
  before.products.insert("cog's", switch_by("cog"))
  var after = copy before
  _ = after.products.update(each("red", "twin", "nameless"), it => { it.color = :pink })
  expect rule_broken_by("mod", before, after) is none
  _ = after.products.update("twin", it => { it.maker_id = "cog" })
  expect not listed_names_are_free(before, after)
}

// ## The catalog

test "only a moderator can change the catalog" {
  user = each("ann", "mod")
  refusal = if user == "mod" { none } else { some("only a moderator can change the catalog") }
  expect broken_rule(user, db => db.makers.put("new", Maker { name: "Bolt" })) == refusal
  expect broken_rule(user, db => db.products.put("new", switch_by("acme", "Blue"))) == refusal
  subject = each("acme", "red")
  expect broken_rule(user, db => rename(edit db, user, subject, true_rename(subject))) == refusal
}

test "every product and tie has a maker" {
  expect not is_allowed("mod", db => db.products.put("blue", switch_by("nobody")))
  expect not is_allowed("mod", db => db.makers.remove(each("acme", "cog")))
  expect not is_allowed("bo", db => db.ties.put("new", Tie { ..tie_of("bo", today), maker_id: "" }))
}

// ## Reviews

test "only its author can write, edit or delete a review" {
  user = each("ann", "bo", "mod")
  expect is_allowed(user, db => db.reviews.put("new", review_by("bo", today))) == (user == "bo")
  edited = review_by("ann", "2026-01-01", ["2026-02-02", today])
  expect is_allowed(user, db => db.reviews.put("ann's", edited)) == (user == "ann")
  expect is_allowed(user, db => remove_anns(edit db)) == (user == "ann")
  expect not is_allowed(user, db => db.reviews.put("ann's", Review { ..edited, author_id: "bo" }))
}

test "a moderator can take down a review if they log that, and can't edit it even so" {
  expect is_allowed_if_logged("mod", "ann's", db => remove_anns(edit db))
  expect not is_allowed_if_logged("bo", "ann's", db => remove_anns(edit db))
  edited = review_by("ann", "2026-01-01", ["2026-02-02", today])
  expect broken_rule("mod", db => {
    db.reviews.put("ann's", edited)
    db.log.put(("ann's", "new"), entry_by("mod", action: true_action("ann's")))
  }) == "a review is its author's, unless a moderator takes it down and logs that"
}

test "a member has at most one review of a product" {
  expect broken_rule("ann", db => db.reviews.put("second", review_by("ann", today)))
    == "a member has at most one review of a product"
}

test "an edit can't move a review to another product" {
  edited = review_by("ann", "2026-01-01", ["2026-02-02", today])
  expect broken_rule("ann", db => db.reviews.put("ann's", Review { ..edited, product_id: "blue" }))
    == "a review keeps every day on which it was written or edited"
}

test "a new review is dated today" {
  misdated = each(review_by("bo", "2027-02-28"), review_by("bo", today, ["2020-01-01"]))
  expect not is_allowed("bo", db => db.reviews.put("new", misdated))
}

test "an edit can't move, erase, make up or leave out a day" {
  misdated = each(
    review_by("ann", today, ["2026-02-02"]),
    review_by("ann", "2026-01-01", [today]),
    review_by("ann", "2026-01-01", ["2026-02-02", "2026-03-03", today]),
    Review { ..review_by("ann", "2026-01-01", ["2026-02-02"]), stars: 1 },
  )
  expect not is_allowed("ann", db => db.reviews.put("ann's", misdated))
}

const keeping =
  "a removed review's days are kept, until its author writes again or its product goes"

test "a review can't be removed without leaving just its days" {
  expect broken_rule("ann", db => db.reviews.remove("ann's")) == keeping
  wrong =
    each(KeptDays { ..anns_days, written_on: day(today) }, KeptDays { ..anns_days, edited_on: [] })
  expect broken_rule("ann", db => remove_anns(edit db, kept: wrong)) == keeping
}

test "kept days can't be erased, changed or made up" {
  user = each("cy", "mod")
  expect broken_rule(user, db => db.kept_days.remove(("red", "cy"))) == keeping
  expect broken_rule(user, db => db.kept_days.put(("red", "cy"), KeptDays {
    ..cys_days,
    edited_on: [],
  })) == keeping

  expect broken_rule(user, db => db.kept_days.put(("red", each("ann", "bo")), anns_days)) == keeping
}

test "a review that's written again takes over the kept days, and adds today" {
  (again, is_right) = each(
    (review_by("cy", "2026-01-01", ["2026-02-02", today]), true),
    (review_by("cy", "2026-01-01", ["2026-02-02"]), false),
    (review_by("cy", "2026-01-01", [today]), false),
    (review_by("cy", today), false),
  )

  expect not is_allowed("cy", db => db.reviews.put("cy's", again))
  expect is_allowed("cy", db => {
    db.reviews.put("cy's", again)
    db.kept_days.remove(("red", "cy"))
  }) == is_right
}

test "a review can't be replaced by a fresh one in a single change" {
  keeps_days = each(true, false)
  expect not is_allowed("ann", db => {
    if keeps_days { remove_anns(edit db) } else { db.reviews.remove("ann's") }
    db.reviews.put("fresh", review_by("ann", today))
  })
}

test "a product can't be removed and leave kept days behind" {
  var before = sample_state()
  before.reviews.remove("ann's")
  var after = copy before
  after.products.remove("red")
  expect not kept_days_are_waiting(before, after) and not kept_days_are_waiting(State {}, after)
  after.kept_days.remove(("red", "cy"))
  expect kept_days_are_waiting(before, after) and removed_reviews_leave_days(before, after)
}

test "every review has a product" {
  stray = Review { ..review_by("bo", today), product_id: "nothing" }
  expect not is_allowed("bo", db => db.reviews.put("new", stray))
  expect not is_allowed("mod", db => db.products.remove("red"))
}

// ## Ties

test "a tie is declared by its own member, and dated that day" {
  user = each("ann", "bo", "mod")
  expect is_allowed(user, db => db.ties.put("new", tie_of("bo", today))) == (user == "bo")
  expect not is_allowed("bo", db => db.ties.put("new", tie_of("bo", "2027-02-28")))
}

test "a tie isn't declared as still going before it has begun" {
  first = each(today, "2027-03-02")
  job = Tie { ..tie_of("bo", today), period: Period { first: day(first), last: none } }
  expect is_allowed("bo", db => db.ties.put("new", job)) == (first == today)
}

test "the same tie isn't declared twice, but one that differs in any way that shows is new" {
  again = tie_of("ann", today)
  for note in ["", " ", "\u{202e}\u{2800}"] {
    expect broken_rule("ann", db => db.ties.put("new", Tie { ..again, note: Note(note) }))
      == "the same tie isn't declared twice"
  }

  for other in [
    Tie { ..again, note: "Caps" },
    Tie { ..again, kind: :sample },
    Tie { ..again, maker_id: "acme" },
    Tie { ..again, member_id: "bo" },
    Tie { ..again, period: Period { ..again.period, last: none } },
    Tie { ..again, period: Period { first: day("2025-05-04"), last: again.period.last } },
  ] {
    expect is_allowed(other.member_id, db => db.ties.put("new", other))
  }
}

const ties_stay_rule =
  "a tie stays as it is, unless its member ends it, or a moderator removes it and logs that"

fn job_until(last: Str?, first: Str = "2023-05-01") -> Tie {
  Tie {
    ..tie_of("ann", "2026-01-01"),
    period: Period { first: day(first), last: last.map(day) },
    last_day_given_on: last.map(_ => day(today)),
  }
}

test "only its member can end a tie, only with today or an earlier day, and only if it's still going" {
  user = each("ann", "bo", "mod")
  for last in [today, "2027-02-28", "2023-05-01"] {
    expect is_allowed(user, db => db.ties.put("job", job_until(last))) == (user == "ann")
  }

  for changed in [
    job_until("2027-03-02"),
    job_until(today, first: "2024-05-01"),
    job_until(none, first: "2024-05-01"),
    Tie { ..job_until(today), maker_id: "acme" },
    Tie { ..job_until(today), note: "Unpaid." },
    Tie { ..job_until(today), member_id: "bo" },
    Tie { ..job_until(today), kind: :other },
    Tie { ..job_until(today), declared_on: day(today) },
  ] {
    expect broken_rule(user, db => db.ties.put("job", changed)) == ties_stay_rule
  }

  for dated in [job_until(today, first: "2025-05-05"), job_until(none, first: "2025-05-05")] {
    expect broken_rule(user, db => db.ties.put("tie", dated)) == ties_stay_rule
  }
}

test "nobody can leave out, choose, change or erase the day on which a tie was ended" {
  given_on = each(none, some(day("2027-02-28")), some(day("2027-03-02")), some(day(today)))
  ended = Tie { ..job_until("2023-05-01"), last_day_given_on: given_on }
  expect is_allowed("ann", db => db.ties.put("job", ended)) == (given_on == day(today))

  declared = Tie { ..tie_of("bo", today), last_day_given_on: given_on }
  expect is_allowed("bo", db => db.ties.put("new", declared)) == (given_on is none)

  var before = sample_state()
  before.ties.put("job", Tie { ..ended, last_day_given_on: day("2026-06-01") })
  var after = copy before
  after.ties.put("job", ended)
  expect rule_broken_by(each("ann", "mod"), before, after) == ties_stay_rule
}

test "nobody can move a tie, and only a moderator can remove one" {
  user = each("ann", "bo", "mod")
  expect not is_allowed(user, db => db.ties.put("tie", Tie {
    ..tie_of("ann", "2026-01-01"),
    maker_id: "acme",
  }))

  expect is_allowed_if_logged(user, "tie", db => db.ties.remove("tie")) == (user == "mod")
  expect not is_allowed(user, db => db.ties.remove("tie"))
}

test "a member can't escape a tie by declaring another over it" {
  expect broken_rule("ann", db => db.ties.put("tie", Tie {
    ..tie_of("ann", today),
    maker_id: "acme",
  })) == ties_stay_rule
}

// ## The log

test "removing a tie or changing a product's maker is logged" {
  expect broken_rule("mod", db => {
    db.ties.remove("tie")
    db.log.put(("something else", "new"), entry_by("mod"))
  }) == ties_stay_rule

  expect not is_allowed("mod", db => db.products.put("red", switch_by("cog")))
  expect is_allowed_if_logged("mod", "red", db => db.products.put("red", switch_by("cog")))
}

test "the log is only added to, by a moderator in their own name" {
  rule = "the log is only added to, by a moderator in their own name"
  expect broken_rule("mod", db => db.log.remove(("old tie", "1"))) == rule
  expect broken_rule("mod", db => db.log.put(("old tie", "1"), entry_by("mod"))) == rule
  expect broken_rule("ann", db => db.log.put(("tie", "2"), entry_by("ann"))) == rule
  forged = each(entry_by("ann"), entry_by("mod", "2020-01-01"))
  expect broken_rule("mod", db => db.log.put(("tie", "2"), forged)) == rule
}

// Removes the tie or the review, or moves the product.
fn moderate(edit db: State, subject_id: Str) {
  match subject_id {
    "tie" => db.ties.remove("tie")
    "ann's" => remove_anns(edit db)
    else => db.products.put("red", switch_by("cog"))
  }
}

test "an entry of another kind doesn't do" {
  (subject, logged) = (each("tie", "ann's", "red"), each("tie", "ann's", "red"))
  broken = broken_rule("mod", db => {
    moderate(edit db, subject)
    db.log.put((subject, "new"), entry_by("mod", action: true_action(logged)))
  })

  expect (broken is none) == (subject == logged)
  expect broken != truth  // It's refused for what's missing, even before that rule is tried.
}

test "an earlier entry doesn't do for a second change of maker" {
  var before = sample_state()
  before.log.insert(("red", "1"), entry_by("mod", action: true_action("red")))
  var after = copy before
  moderate(edit after, "red")
  expect not new_makers_are_logged(before, after)
}

const truth = "a log entry says just what its change did"

test "an entry can't get any of its facts wrong" {
  (subject, action) = each(
    ("tie", Action.removed_tie(RemovedTie { ..anns_tie, member_id: "bo" })),
    ("tie", Action.removed_tie(RemovedTie { ..anns_tie, maker: "Acme" })),
    ("tie", Action.removed_tie(RemovedTie { ..anns_tie, kind: :paid_work })),
    (
      "tie",
      Action.removed_tie(RemovedTie {
        ..anns_tie,
        period: Period { ..anns_tie.period, last: none },
      }),
    ),
    ("ann's", Action.removed_review(RemovedReview { ..anns_review, member_id: "bo" })),
    ("ann's", Action.removed_review(RemovedReview { ..anns_review, product: "Blue" })),
    ("ann's", Action.removed_review(RemovedReview { ..anns_review, stars: 1 })),
    ("red", Action.changed_maker(ChangedMaker { ..move_to_cog, product: "Blue" })),
    ("red", Action.changed_maker(ChangedMaker { ..move_to_cog, from: "Cog" })),
    ("red", Action.changed_maker(ChangedMaker { ..move_to_cog, to: "Acme" })),
  )

  expect broken_rule("mod", db => {
    moderate(edit db, subject)
    db.log.put((subject, "new"), entry_by("mod", action: action))
  }) == truth
}

const visible_reasons = "a new entry's reason can be seen"

test "an entry's reason can't be invisible" {
  (subject, action) = each(
    ("tie", Action.removed_tie(RemovedTie { ..anns_tie, reason: "\u{3164}" })),
    ("ann's", Action.removed_review(RemovedReview { ..anns_review, reason: "\u{202e}" })),
  )

  expect broken_rule("mod", db => {
    moderate(edit db, subject)
    db.log.put((subject, "new"), entry_by("mod", action: action))
  }) == visible_reasons

  unseen = ChangedPartner { ..docks_change(as_vendor, none), reason: "\u{2800}" }
  expect broken_by_dock("mod", as_vendor, none, unseen) == visible_reasons
}

test "an entry can't tell of something that didn't happen" {
  (subject, action) = each(
    ("tie", true_action("tie")),
    ("ann's", true_action("ann's")),
    ("red", Action.changed_maker(ChangedMaker { ..move_to_cog, to: "Acme" })),
    ("nothing", true_action("tie")),
  )

  expect broken_rule("mod", db => db.log.put((subject, "new"), entry_by("mod", action: action)))
    == truth
}

const acme_to_apex = RenamedMaker { from: "Acme", to: "Apex" }
const red_to_ruby = RenamedProduct { maker: "Acme", from: "Red", to: "Ruby" }

table true_rename(subject_id: Str) -> Action {
  "acme" => :renamed_maker(acme_to_apex)
  else   => :renamed_product(red_to_ruby)
}

fn rename(edit db: State, user_id: Str, subject_id: Str, logged: Action?) {
  if subject_id == "acme" {
    db.makers.put("acme", Maker { name: "Apex" })
  } else {
    db.products.put("red", switch_by("acme", "Ruby"))
  }

  if logged is some(action) {
    db.log.put((subject_id, "new"), entry_by(user_id, action: action))
  }
}

test "renaming a maker or a product is logged, even if only its capitals change" {
  rule = "renaming a maker or a product is logged"
  expect broken_rule("mod", db => db.makers.put("acme", Maker { name: "ACME" })) == rule
  expect broken_rule("mod", db => db.products.put("red", switch_by("acme", "RED"))) == rule
  logged = each(none, some(true_action("red")), some(true_rename("acme")))
  expect broken_rule("mod", db => rename(edit db, "mod", "red", logged)) == rule
}

test "a rename's entry can't get a name wrong, or tell of one that didn't happen" {
  (subject, action) = each(
    ("acme", Action.renamed_maker(RenamedMaker { ..acme_to_apex, from: "Cog" })),
    ("acme", Action.renamed_maker(RenamedMaker { ..acme_to_apex, to: "Cog" })),
    ("red", Action.renamed_product(RenamedProduct { ..red_to_ruby, maker: "Cog" })),
    ("red", Action.renamed_product(RenamedProduct { ..red_to_ruby, from: "Blue" })),
    ("red", Action.renamed_product(RenamedProduct { ..red_to_ruby, to: "Blue" })),
  )

  expect broken_rule("mod", db => rename(edit db, "mod", subject, action)) == truth
  idle = entry_by("mod", action: true_rename(subject))
  expect broken_rule("mod", db => db.log.put((subject, "new"), idle)) == truth
}

// ## Partners

const as_vendor = Terms { role: :vendor }
const as_factory = Terms { role: :factory, last: day(today) }

const partners_rule =
  "adding a partner is logged, and so is changing or removing one, with a reason"

// Dock and Etch are listed too, and Dock is Red's partner on these terms.
fn with_dock(terms: Terms?) -> State {
  var db = sample_state(), red = switch_by("acme")
  db.makers.insert("dock", Maker { name: "Dock" })
  db.makers.insert("etch", Maker { name: "Etch" })
  if terms is some(it) { red.partners["dock"] = it }
  db.products.put("red", red)
  db
}

fn docks_change(from: Terms?, to: Terms?) -> ChangedPartner {
  ChangedPartner {
    product: "Red",
    maker: "Acme",
    partner_id: "dock",
    partner: "Dock",
    from,
    to,
    reason: "A slip.",
  }
}

fn broken_by_dock(user_id: Str, from: Terms?, to: Terms?, logged: ChangedPartner?) -> Text? {
  before = with_dock(from)
  var after = copy before
  after.products.put("red", with_dock(to).products.get("red") else never)
  if logged is some(it) {
    after.log.put(("red", "new"), entry_by(user_id, action: :changed_partner(it)))
  }

  rule_broken_by(user_id, before, after)
}

const dock_steps: List<(Terms?, Terms?)> = [
  (none, as_vendor),
  (as_vendor, as_factory),
  (as_vendor, Terms { role: :vendor, first: day(today) }),
  (as_factory, none),
]

test "only a moderator adds, changes or removes a partner, and only with an entry in the log" {
  for (from, to) in dock_steps {
    logged = docks_change(from, to)
    expect broken_by_dock("mod", from, to, logged) is none
    expect broken_by_dock("ann", from, to, logged) == "only a moderator can change the catalog"
    expect broken_by_dock("mod", from, to, none) == partners_rule
    expect broken_by_dock("mod", from, to, ChangedPartner { ..logged, partner_id: "etch" })
      == partners_rule
    expect broken_by_dock("mod", from, to, ChangedPartner { ..logged, reason: none })
      == if from is none { none } else { some(partners_rule) }
  }
}

test "a product can't be listed with a partner that isn't logged" {
  var blue = switch_by("acme", "Blue")
  blue.partners["cog"] = as_vendor
  expect broken_rule("mod", db => db.products.put("blue", blue)) == partners_rule
}

test "a partner's entry can't get a fact wrong, or tell of a change that didn't happen" {
  right = docks_change(as_vendor, as_factory)
  for wrong in [
    ChangedPartner { ..right, product: "Blue" },
    ChangedPartner { ..right, maker: "Cog" },
    ChangedPartner { ..right, partner: "Etch" },
    ChangedPartner { ..right, from: none },
    ChangedPartner { ..right, from: Terms { role: :designer } },
    ChangedPartner { ..right, to: none },
    ChangedPartner { ..right, to: Terms { role: :factory } },
  ] {
    expect broken_by_dock("mod", as_vendor, as_factory, wrong) == truth
  }

  idle = each(right, docks_change(as_vendor, as_vendor))
  expect broken_by_dock("mod", as_vendor, as_vendor, idle) == truth
}

test "every partner is a listed maker" {
  before = with_dock(as_vendor)
  var after = copy before
  after.makers.remove("dock")
  expect rule_broken_by("mod", before, after) == "every partner is a listed maker"
  expect partners_are_listed(State {}, before) and not partners_are_listed(State {}, after)
}

// ## Requests

fn request_by(owner: Str) -> Private<Request> { Private(owner, Request { reason: "A slip." }) }

test "a request is between the tie's member and the moderators" {
  user = each("ann", "bo", "mod")
  expect is_allowed(user, db => db.requests.put("tie", request_by("ann"))) == (user == "ann")
  expect not is_allowed(user, db => db.requests.put("tie", request_by("bo")))
}

// Whether the user may save this as Ann's request, in place of the one that she has.
fn may_save(user_id: Str, saved: Request?, request: Request) -> Bool {
  var before = sample_state()
  if saved is some(row) { before.requests.put("tie", Private("ann", row)) }
  var after = copy before
  after.requests.put("tie", Private("ann", request))
  rule_broken_by(user_id, before, after) is none
}

const asked = Request { reason: "A mistake" }
const answered = Request { ..asked, answer: "Agreed" }

test "a moderator can't make up a member's request" {
  expect not may_save(each("mod", "admin"), none, asked)
}

test "a member can't answer their own request" {
  expect not may_save("ann", each(none, some(asked)), answered)
}

test "only its member writes a request's reason, and only a moderator its answer" {
  reworded = Request { ..answered, reason: "I lied." }
  (saved, request, writer) = each<(Request?, Request, Text)>(
    (none, asked, "ann"),
    (some(asked), answered, "mod"),
    (some(answered), Request { ..answered, answer: "No." }, "mod"),
    (some(answered), asked, "ann"),
    (some(answered), Request { reason: "Really." }, "ann"),
    (some(asked), Request { reason: "Really." }, "ann"),
    (none, answered, "nobody"),
    (some(asked), reworded, "nobody"),
    (some(answered), reworded, "nobody"),
  )

  user = each("ann", "bo", "mod")
  expect may_save(user, saved, request) == (user == writer)
}

test "a request's reason and its answer can't be invisible, but one that's saved can be answered" {
  unseen = Request { reason: "\u{2800}" }
  expect not may_save("ann", none, unseen)
  expect not may_save("mod", asked, Request { ..asked, answer: "\u{2800}" })
  expect may_save("mod", unseen, Request { ..unseen, answer: "Say why." })
}

test "every request has a tie" {
  var before = sample_state()
  before.requests.put("tie", request_by("ann"))
  var after = copy before
  after.ties.remove("tie")
  after.log.put(("tie", "new"), entry_by("mod"))
  expect rule_broken_by("mod", before, after) == "every request has a tie"
}

test "a release doesn't start on a request that has no tie" {
  var stored = sample_state()
  stored.requests.put("tie", request_by("ann"))
  expect requests_have_ties(State {}, stored)
  stored.requests.put("gone", request_by("ann"))
  expect not requests_have_ties(State {}, stored)
}

test "a tie can't be removed and leave its request behind" {
  var before = sample_state()
  before.requests.put("tie", request_by("ann"))
  var after = copy before
  after.ties.remove("tie")
  expect not requests_have_ties(before, after)
  after.requests.remove("tie")
  expect requests_have_ties(before, after)
}
