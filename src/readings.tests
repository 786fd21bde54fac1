// What a scene reads back, from the server or from a screen.
import calls { Seen }
import test_tabs { BrowserTab, css }
import server/scenarios { TestClient, anonymous }
import ../share/period { Period }
import ../share/vocabulary { Category }
import ./account
import ./catalog { Listing }
import ./moderation
import ./partners { ShownPartner }
import ./people
import ./products
import ./rankings { Score }
import ./reviews { ReviewContent }
import ./shown { ShownReview }
import ./state { ChangedPartner }
import ./ties

// ## From the server

pub fn id_of(member: TestClient) -> Text {
  member.send(Server.account.me())?.id else panic("signed out")
}

// This also finds someone who can't sign in. Their address is that name at example.com.
pub fn id_by_email(staff: TestClient, name: Str) -> Text {
  everyone = staff.send(Server.people.list())
  copy (everyone.first_where(it => it.email == "{name}@example.com") else panic("not listed")).id
}

pub fn listing(moderator: TestClient, id: Str) -> Listing {
  moderator.send(Server.catalog.products()).first_where(it => it.id == id) else panic("not listed")
}

pub fn partners_of(product_id: Str) -> List<ShownPartner> {
  anonymous().send(Server.products.page(product_id)).partners
}

// Each product, with its rating and place by every review, and then by the independent ones.
pub fn ranking(category: Category? = none) -> List<Text> {
  anonymous()
    .send(Server.rankings.board(category)).standings
    .map(it => "{it.name} {described(it.all)} / {described(it.independent)}")
}

fn described(score: Score) -> Text {
  if score.rating is some(rating) { "{rating} #{score.place else 0}" } else { "none" }
}

// Whose reviews of the product are marked, with the newest first.
pub fn marked(product_id: Str) -> List<Text> {
  reviews = anonymous().send(Server.products.page(product_id)).reviews
  reviews.filter(review => review.is_marked).map(review => review.author.name)
}

// The review of the product by the member who has that name.
pub fn review_of(product_id: Str, by: Str) -> ShownReview {
  reviews = anonymous().send(Server.products.page(product_id)).reviews
  reviews.first_where(review => review.author.name == by) else panic("no such review")
}

// The same, as it's passed to delete it or take it down.
pub fn seen_review(product_id: Str, by: Str) -> Seen<ReviewContent> {
  Seen.of(review_of(product_id, by).content)
}

pub fn period_of(tie_id: Str) -> Period {
  ties = anonymous().send(Server.ties.register())
  (ties.first_where(tie => tie.id == tie_id) else panic("no such tie")).period
}

pub fn log_size() -> Int { anonymous().send(Server.moderation.log()).size }

// What the log says about partners, with the newest first.
pub fn partner_log() -> List<ChangedPartner> {
  anonymous()
    .send(Server.moderation.log())
    .filter_map(entry => if entry.action is :changed_partner(it) { some(it) } else { none })
}

// ## From a screen

// Each row of the screen's tables, with a bar between its cells.
pub fn table_rows(tab: BrowserTab, within: Str = "main") -> List<Text> {
  var rows = List<Text>()
  for number in 1..=tab.count(css("{within} tbody tr")) {
    rows.push(tab.texts(css("{within} tbody tr:nth-child({number}) td")).join(" | "))
  }

  rows
}

// The rating and the count on a product's screen, with every review and then without the marked.
pub fn figures(tab: BrowserTab) -> List<Text> {
  tab.texts(css("dl.all dd"))[..2] + tab.texts(css("dl.independent dd"))[..2]
}

pub fn field_errors(tab: BrowserTab) -> List<Text> { tab.texts(css(".field-error")) }
