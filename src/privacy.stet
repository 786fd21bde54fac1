// Proves that no query tells an outsider anything about a request to remove a tie, not even that
// there is one, or shows a trace of a review that's been removed. Nothing calls this code.
import server/backend { Now, User }
import server/private_rows { Private }
import ../share/period { Period }
import ../share/vocabulary { Category }
import ./account
import ./makers
import ./moderation
import ./products
import ./profiles
import ./rankings
import ./requests
import ./reviews
import ./state { KeptDays, Request, State }
import ./ties

// Every query that reads the tables and isn't just for moderators. Add a case for each new one.
pub type Query =
  | me
  | my_name
  | board(Category?)
  | product(Text)
  | profile(Text)
  | makers
  | summaries
  | maker(Text)
  | register
  | preview(Text, Period)
  | warning(Text)
  | log
  | my_requests

// Making, answering or removing a request changes no reply to a visitor or to another member. A
// visitor is refused the queries that need a user before those run.
pub fn request_changes_no_reply(
  edit db: State,
  viewer: User?,
  now: Now,
  query: Query,
  tie_id: Str,
  request: Private<Request>?,
) -> ProofOnly<Bool> fails nothing {
  claim result

  if viewer is some(user) and db.ties.get(tie_id)?.member_id == user.id { return proof_only(true) }

  before = copy db
  if request is some(row) { db.requests.put(tie_id, row) } else { db.requests.remove(tie_id) }
  replies_agree(before, db, viewer, now, query)
}

// A removed review's days change no reply, apart from the warning on its author's own form.
pub fn kept_days_change_no_reply(
  edit db: State,
  viewer: User?,
  now: Now,
  query: Query,
  key: (Text, Text),
  kept: KeptDays,
) -> ProofOnly<Bool> fails nothing {
  claim result

  if query is :warning(_) and viewer?.id == key.1 { return proof_only(true) }

  before = copy db
  db.kept_days.put(key, kept)
  replies_agree(before, db, viewer, now, query)
}

fn replies_agree(before: State, db: State, viewer: User?, now: Now, query: Query) -> ProofOnly<Bool>
    fails nothing {
  match (query, viewer) {
    (:me, _) => agree(before, db, it => account.me(viewer, it))
    (:board(category), _) => agree(before, db, it => rankings.board(it, category))
    (:product(id), _) => agree(before, db, it => products.page(it, id))
    (:profile(id), _) => agree(before, db, it => profiles.page(it, now, id))
    (:makers, _) => agree(before, db, it => makers.list(it))
    (:summaries, _) => agree(before, db, it => makers.summaries(it))
    (:maker(id), _) => agree(before, db, it => makers.page(it, id))
    (:register, _) => agree(before, db, it => ties.register(it))
    (:log, _) => agree(before, db, it => moderation.log(it))
    (:my_name, some(user)) => agree(before, db, it => account.my_name(user, it))
    (:preview(id, period), some(user)) =>
      agree(before, db, it => ties.preview(user, it, id, period))
    (:warning(id), some(user)) => agree(before, db, it => reviews.warning(user, it, now, id))
    (:my_requests, some(user)) => agree(before, db, it => requests.mine(user, it))
    (:my_name | :preview(_, _) | :warning(_) | :my_requests, none) => proof_only(true)
  }
}

type Outcome<T, E> = replied(T) | refused(E)

// A refusal could give the secret away too, so those are compared as well.
fn agree<T, E>(a: State, b: State, query: fn(State) -> T fails E) -> ProofOnly<Bool> {
  (first, second) = (outcome(a, query), outcome(b, query))
  proof_only(identical(first, second))
}

fn outcome<T, E>(db: State, query: fn(State) -> T fails E) -> Outcome<T, E> {
  :replied(query(db) catch failure { return :refused(failure) })
}
