// A member who has declared a tie by mistake asks the moderators to remove it. Until one does, the
// tie marks their reviews as before.
import calls { Seen }
import server/backend { Staff, User }
import server/private_rows { Private }
import ./access
import ./lookups
import ./shown { ShownTie }
import ./state { Reason, Request, State }

pub data ShownRequest { tie: ShownTie, reason: Reason, answer: Reason? }

export query mine(user: User, db: State) -> List<ShownRequest> {
  lookups.ties_of(db, user.id).map(((id, _)) => request(db, user, id)).filter_map(it => it)
}

export query waiting(staff: Staff, db: State) -> List<ShownRequest> {
  user = User.of_staff(staff)
  db.requests.all().keys().filter_map(id => request(db, user, id)).filter(it => it.answer is none)
}

fn request(db: State, user: User, tie_id: Str) -> ShownRequest? {
  stored = try db.requests.get(tie_id)
  saved = try access.request(user, stored)
  ShownRequest {
    tie: shown.tie(db, tie_id, access.tie(db, tie_id)),
    reason: saved.reason,
    answer: saved.answer,
  }
}

// They may ask again once they've been turned down.
export mutation ask(user: User, edit db: State, tie_id: Text, reason: Reason) {
  tie = access.own_tie(db, user, tie_id)
  if request(db, user, tie_id) is some(earlier) and earlier.answer is none {
    fail calls.invalid("You've already asked, and the moderators haven't answered yet.")
  }

  db.requests.put(tie_id, Private(tie.member_id, Request { reason }))
}

// To accept a request, a moderator removes the tie.
export mutation decline(staff: Staff, edit db: State, seen: Seen<ShownRequest>, answer: Reason) {
  tie_id = seen.value.tie.id
  tie = access.tie(db, tie_id)
  current = request(db, User.of_staff(staff), tie_id)
    else fail calls.not_found("Nobody has asked about that tie.")
  seen.check_unchanged(current)
  db.requests.put(tie_id, Private(tie.member_id, Request { reason: current.reason, answer }))
}
