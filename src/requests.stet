// A member who has declared a tie by mistake asks the moderators to remove it. Until one does, the
// tie marks their reviews as before.
import calls { Seen }
import server/backend { Staff, User }
import server/private_rows { Private }
import ./access
import ./lookups
import ./shown { ShownTie }
import ./state { Reason, Request, SavedReason, State, Tie }

pub data ShownRequest { tie: ShownTie, reason: SavedReason, answer: SavedReason? }

export query mine(user: User, db: State) -> List<ShownRequest> {
  readable(db, user, lookups.ties_of(db, user.id))
}

export query waiting(staff: Staff, db: State) -> List<ShownRequest> {
  rows = db.requests.all().keys().map(id => (id, access.tie(db, id)))
  readable(db, User.of_staff(staff), rows).filter(it => it.answer is none)
}

// The requests about these ties. They're fetched by themselves, so that privacy.stet can tell which
// ones are read.
fn readable(db: State, user: User, rows: [(Text, Tie)]) -> List<ShownRequest> {
  stored = rows.map(row => db.requests.get(row.0))
  opened(user, rows.map(((id, tie)) => shown.tie(db, id, tie)), stored)
}

fn opened(user: User, ties: [ShownTie], stored: [Private<Request>?]) -> List<ShownRequest> {
  var found = List<ShownRequest>()
  for i, tie in ties {
    row = stored[i] else continue
    saved = access.request(user, row) else continue
    found.push(ShownRequest { tie, reason: saved.reason, answer: saved.answer })
  }

  found
}

// They may ask again once they've been turned down.
export mutation ask(user: User, edit db: State, tie_id: Text, reason: Reason) {
  tie = access.own_tie(db, user, tie_id)
  if readable(db, user, [(tie_id, tie)]).any(earlier => earlier.answer is none) {
    fail calls.invalid("You've already asked, and the moderators haven't answered yet.")
  }

  db.requests.put(tie_id, Private(tie.member_id, Request { reason }))
}

// To accept a request, a moderator removes the tie.
export mutation decline(staff: Staff, edit db: State, seen: Seen<ShownRequest>, answer: Reason) {
  tie_id = seen.value.tie.id
  tie = access.tie(db, tie_id)
  stored = db.requests.get(tie_id) else fail calls.not_found("Nobody has asked about that tie.")
  current = access.request(User.of_staff(staff), stored) else panic("moderators can read requests")
  seen.check_unchanged(ShownRequest {
    tie: shown.tie(db, tie_id, tie),
    reason: current.reason,
    answer: current.answer,
  })

  db.requests.put(tie_id, Private(tie.member_id, Request { reason: current.reason, answer }))
}
