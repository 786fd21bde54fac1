// What the server saves. rules.stet says how it may change. Rows are held in memory, and each
// change is synced to a log on disk before the reply is sent.
part rules
part rules/names, rules/catalog, rules/reviews, rules/ties, rules/requests, rules/log
part twins
part lasting_marks

import time { Date }
import server/members
import server/private_rows { Private }
import server/saved_state
import server/store
import ../share/appearance
import ../share/period { Period }
import ../share/vocabulary { Category, Color, max_partners, PartnerRole, TieKind }
import ./marks { is_tied }
import ./roles { Role }

// ## What people type
// A form shows the message that follows each `where`.
//
// A new name or reason has to have something visible. An earlier release saved some that don't, so
// each of those types has a `Saved` twin that allows them.

// A member's.
pub type UserName = Text
  where not it.is_blank() and it.char_count() <= 100 and not appearance.is_empty(it),
    "Enter a name of up to 100 characters."

pub type SavedUserName = Text where not it.is_blank() and it.char_count() <= 100

// A maker's or a product's.
pub type Name = Text
  where not it.is_blank() and it.char_count() <= 60 and not appearance.is_empty(it),
    "Enter a name of up to 60 characters."

// This twin has a message too, since a form that edits a name has to be able to send the saved one.
pub type SavedName = Text
  where not it.is_blank() and it.char_count() <= 60, "Enter a name of up to 60 characters."

pub type Reason = Text
  where not it.is_blank() and it.char_count() <= 300 and not appearance.is_empty(it),
    "Give a reason, in up to 300 characters."

pub type SavedReason = Text where not it.is_blank() and it.char_count() <= 300

pub type Note = Text where it.char_count() <= 300, "Keep this to 300 characters."

// ## Members

// No index of names is unique, since namesakes that an earlier release saved have to stay.
pub data NameIndexes { name: store.Index<Text> }

pub NameIndexes is store.Indexes<Text, SavedUserName> {
  fn add_keys(edit self, _id: Text, name: SavedUserName) { @name.add(appearance.key(name)) }
}

// ## The catalog

pub data Maker { name: SavedName }
pub data MakerIndexes { name: store.Index<Text> }

pub MakerIndexes is store.Indexes<Text, Maker> {
  fn add_keys(edit self, _id: Text, maker: Maker) { @name.add(appearance.key(maker.name)) }
}

// What a partner does for a product, and when. A missing day leaves that side open.
pub data Terms { role: PartnerRole, first: Date? = none, last: Date? = none }
  where @first is not some(day) or day <= (@last else day),
    "The last day can't be before the first."

pub data Product {
  name: SavedName,
  maker_id: Text,
  category: Category,
  color: Color,
  summary: Note,
  partners: Map<Text, Terms> = Map(),  // by their ids among the makers
} where @partners.size <= max_partners and not @partners.has(@maker_id)

pub data ProductIndexes {
  maker: store.Index<Text>,
  maker_and_name: store.Index<(Text, Text)>,
  partner: store.Index<Text>,
}

pub ProductIndexes is store.Indexes<Text, Product> {
  fn add_keys(edit self, _id: Text, product: Product) {
    claim every id: Text {
      @maker.has(id) == (old @maker.has(id) or id == product.maker_id)
    }

    claim every key: (Text, Text) {
      @maker_and_name.has(key)
        == (old @maker_and_name.has(key) or key == (product.maker_id, appearance.key(product.name)))
    }

    claim every id: Text {
      @partner.has(id) == (old @partner.has(id) or product.partners.has(id))
    }

    @maker.add(product.maker_id)
    @maker_and_name.add((product.maker_id, appearance.key(product.name)))
    for partner_id, _ in product.partners { @partner.add(partner_id) }
  }
}

// ## Reviews

pub type Stars = Int where 1 <= it <= 5, "Choose from 1 to 5 stars."

pub type ReviewText = Text
  where not it.is_blank() and it.char_count() <= 4_000,
    "Say what you think, in up to 4,000 characters."

// A review doesn't save whether it's marked. That's worked out from the ties whenever it's read.
pub data Review {
  product_id: Text,
  author_id: Text,
  stars: Stars,
  text: ReviewText,
  written_on: Date,
  edited_on: List<Date> = [],  // each other day on which it was changed
}

// All that's left of a review that was deleted or taken down. If its author writes another, that
// takes over the id and the days, so it's listed and marked as an edit would be.
pub data KeptDays { review_id: Text, written_on: Date, edited_on: List<Date> }

pub data ReviewIndexes {
  product: store.Index<Text>,
  author: store.Index<Text>,
  product_and_author: store.Index<(Text, Text)>,
}

pub ReviewIndexes is store.Indexes<Text, Review> {
  fn add_keys(edit self, _id: Text, review: Review) {
    @product.add(review.product_id)
    @author.add(review.author_id)
    @product_and_author.add_unique((review.product_id, review.author_id))
  }
}

// ## Ties

pub data Tie {
  member_id: Text,
  maker_id: Text,
  kind: TieKind,
  period: Period,
  note: Note,
  declared_on: Date,

  // The day on which its member ended it. Earlier releases didn't keep that.
  last_day_given_on: Date? = none,
}

// Whether a reader would take the two for one tie, whenever each was declared or ended.
pub fn Tie.is_same_as(self, other: Tie) -> Bool {
  @member_id == other.member_id
    and @maker_id == other.maker_id
    and @kind == other.kind
    and @period == other.period
    and appearance.is_same(@note, other.note)
}

pub data TieIndexes { member: store.Index<Text>, maker: store.Index<Text> }

pub TieIndexes is store.Indexes<Text, Tie> {
  fn add_keys(edit self, _id: Text, tie: Tie) {
    @member.add(tie.member_id)
    @maker.add(tie.maker_id)
  }
}

// A member's plea to remove their tie. `answer` is why a moderator kept it.
pub data Request { reason: SavedReason, answer: SavedReason? = none }

// ## The moderators' log
// All of it is public. It has the names of makers and products, since those may be removed later.

pub data LogEntry { moderator_id: Text, on: Date, action: Action }

pub type Action =
  | removed_tie(RemovedTie)
  | removed_review(RemovedReview)
  | changed_maker(ChangedMaker)
  | renamed_maker(RenamedMaker)
  | renamed_product(RenamedProduct)
  | changed_partner(ChangedPartner)

pub data RemovedTie {
  member_id: Text,
  maker: Text,
  kind: TieKind,
  period: Period,
  reason: SavedReason,
}

pub data RemovedReview { member_id: Text, product: Text, stars: Stars, reason: SavedReason }
pub data ChangedMaker { product: Text, from: Text, to: Text }
pub data RenamedMaker { from: Text, to: Text }

// If one edit changes the maker too, the rename comes first, and so has the old maker.
pub data RenamedProduct { maker: Text, from: Text, to: Text }

// `from` is none if the partner was added, and `to` is none if it was removed.
pub data ChangedPartner {
  product: Text,
  maker: Text,
  partner_id: Text,
  partner: Text,
  from: Terms?,
  to: Terms?,
  reason: SavedReason?,
}

// ## The store

pub type State {
  // By user id. Show these to others, and not email addresses.
  pub names: store.Table<Text, SavedUserName, store.InMemory, NameIndexes> = store.Table(),
  pub makers: store.Table<Text, Maker, store.InMemory, MakerIndexes> = store.Table(),
  pub products: store.Table<Text, Product, store.InMemory, ProductIndexes> = store.Table(),
  pub reviews: store.Table<Text, Review, store.InMemory, ReviewIndexes> = store.Table(),
  pub kept_days: store.Table<(Text, Text), KeptDays> = store.Table(),  // by product and author
  pub ties: store.Table<Text, Tie, store.InMemory, TieIndexes> = store.Table(),
  pub requests: store.Table<Text, Private<Request>> = store.Table(),  // by tie id

  // By the id of the tie, the review, the product or the maker, and then by the entry's own.
  pub log: store.Table<(Text, Text), LogEntry> = store.Table(),
}

pub State is store.Tables

pub const database = saved_state.Database<State>.new()

// Users sign in with an email address that they've shown is theirs. Their session is in a cookie.
pub const store_options: saved_state.Options = saved_state.Options {
  members: members.Options {
    token_transport: :cookie,
    names: :confirmed_emails,
    // So that an admin who leaves can be removed by another.
    top_role: Role.admin.rank(),
  },
}
