// What people do in a scene. readings.tests has what they can then read.
import calls { Edit }
import test_tabs { BrowserTab, css }
import server/scenarios {
  Checkpoint, Reply, TestClient, anonymous, as_user, becomes_true, checkpoint, last_as_reply,
  move_clock,
}
import ../share/vocabulary { TieKind }
import ./account
import ./catalog { Details }
import ./main { day }
import ./people
import ./readings { id_by_email }
import ./reset
import ./reviews { Opinion, ReviewContent }
import ./roles { Role }
import ./state { Name, Note, ReviewText, Stars, Terms }
import ./ties { Declaration, Length }

// Moves the server's clock to noon on that day. Sessions end after a month, so sign in again.
pub fn skip_to(date: Str) {
  move_clock(day(date).start_of_day() + 12h - Moment.from_ms(scenarios.checkpoint().at))
}

// ## Accounts

// `Server.FILE.NAME(…)` makes the call that the page would. A client's `send` sends it and returns
// the result, or fails as it would on the page. `post_call` returns the whole reply.
// `shown_as` is for a name that can't be part of an email address.
pub fn joined(name: Str, shown_as: Str? = none) -> TestClient {
  as_user(name).with_login(join_with_code(name, shown_as))
}

pub fn join_with_code(name: Str, shown_as: Str?) -> Reply {
  since = checkpoint()
  _ = post_join(name, none, shown_as)
  post_join(name, mailed_code(name, since), shown_as)
}

pub fn post_join(name: Str, code: Text?, shown_as: Str? = none) -> Reply {
  joining = Server.account.join(shown_as else name, "{name}@example.com", "a-password", code)
  anonymous().post_call(joining)
}

// Returns the code in the newest mail to them, which starts with that or with a link that ends in
// it.
pub fn mailed_code(name: Str, since: Checkpoint) -> Text {
  to_them: Text = "MAIL {name.lower_ascii()}@example.com"
  expect becomes_true(20s, () => not since.outgoing_calls(to_them).is_empty())
  line = copy last_as_reply(since.outgoing_calls(to_them)).body.lines()[0]
  Text(line.cut('#').1 else line)
}

// The settings in `play` add an admin, who is `signed_in("admin")`.
pub fn signed_in(name: Str) -> TestClient {
  signing_in = Server.account.sign_in("{name}@example.com", "a-password")
  as_user(name).with_login(anonymous().post_call(signing_in))
}

// Returns someone whom the admin has invited, and their account's id.
pub fn invited(name: Str, role: Role = :member) -> (TestClient, Text) {
  (admin, since) = (signed_in("admin"), checkpoint())
  admin.send(Server.people.invite(name, "{name}@example.com", role))
  anonymous().send(Server.reset.set_password(mailed_code(name, since), "a-password"))
  (signed_in(name), id_by_email(admin, name))
}

pub fn sign_in_by_form(tab: BrowserTab, name: Str, password: Str) {
  tab.type("Email", "{name}@example.com")
  tab.type("Password", password)
  tab.click(css("button", text: "Sign in"))
}

pub fn join_by_form(tab: BrowserTab, name: Str) {
  tab.click("Create an account")
  tab.type("Email", "{name}@example.com")
  tab.type("Name", name)
  tab.type("Password", "a-password")
  since = checkpoint()
  tab.click("Join")
  tab.type("Code", mailed_code(name, since))
  tab.click("Join")
}

// ## The catalog

// Lists a switch, and returns its id.
pub fn listed(moderator: TestClient, maker_id: Str, name: Name) -> Text {
  moderator.send(Server.catalog.add_product(Details { name, maker_id }))
}

// For a scene that needs just one maker, and not the whole club.
pub fn listed_acme() -> Text { signed_in("admin").send(Server.catalog.add_maker("Acme")) }

pub const as_vendor = Terms { role: :vendor }

pub fn vendor_for(first: Str? = none, last: Str? = none) -> Terms {
  Terms { role: :vendor, first: first.map(day), last: last.map(day) }
}

// ## Reviews

pub const plain_words = "It types."

// Writes a review, and returns it as a page would show it.
pub fn reviewed(
  member: TestClient,
  product_id: Str,
  stars: Stars,
  text: ReviewText = plain_words,
) -> ReviewContent {
  opinion = Opinion { stars, text }
  ReviewContent { id: member.send(Server.reviews.write(product_id, opinion)), opinion }
}

pub fn change_stars(member: TestClient, review: ReviewContent, stars: Stars) {
  changed = Opinion { ..review.opinion, stars }
  _ = member.send(Server.reviews.change(review.id, Edit.of(review.opinion, changed)))
}

// ## Ties

// Declares a tie, and returns its id.
pub fn declared(
  member: TestClient,
  maker_id: Str,
  on: Str,
  until: Str? = none,
  kind: TieKind = :sample,
  note: Note = "",
) -> Text {
  length = if until is some(last) { Length.until(day(last)) } else { Length.one_day }
  member.send(Server.ties.declare(Declaration { maker_id, kind, first_day: day(on), length, note }))
}

// Declares paid work that's still going, and returns its id.
pub fn hired(member: TestClient, maker_id: Str, on: Str) -> Text {
  declaration = Declaration { maker_id, kind: :paid_work, first_day: day(on), length: :still_going }
  member.send(Server.ties.declare(declaration))
}
