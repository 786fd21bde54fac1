// How the screens write figures and dates.
import locale
import ../../share/period { Period }
import ../../share/vocabulary { PartnerRole, TieKind }
import ../../src/ratings { Rating }
import ../../src/state { Terms }

pub fn rating_text(rating: Rating?) -> Text {
  if rating is some(known) { "{known}" } else { "–" }
}

pub fn reviews_text(count: Int) -> Text { count.with_noun("review", "reviews") }

// What leaving out the marked reviews does to a rating.
pub fn change_text(change: Rating) -> Text {
  if change < 0 { "−{-change}" } else if change > 0 { "+{change}" } else { "{change}" }
}

pub fn period_text(period: Period) -> Text {
  last = period.last else return "{locale.date(period.first)}, still going"
  if period.first == last { return locale.date(last) }
  "{locale.date(period.first)} to {locale.date(last)}"
}

// A tie's kind and dates.
pub fn tie_text(kind: TieKind, period: Period) -> Text { "{kind.label}, {period_text(period)}" }

// The days on which a tie marks reviews.
pub fn reach_text(period: Period) -> Text {
  reach = period.reach()
  if period.last is none { return "{locale.date(reach.first)}, with no end" }
  "{locale.date(reach.first)} to {locale.date(reach.last)}"
}

// A partner's role and dates.
pub fn terms_text(terms: Terms) -> Text {
  dates = match (terms.first, terms.last) {
    (none, none) => "with no dates"
    (some(first), none) => "from {locale.date(first)}"
    (none, some(last)) => "until {locale.date(last)}"
    (some(first), some(last)) => "{locale.date(first)} to {locale.date(last)}"
  }

  "{terms.role.label}, {dates}"
}

// A company and what it does for a product. It has no partner's role if it's the maker.
pub fn company_text(name: Str, role: PartnerRole?) -> Text { "{name} ({role?.name else "maker"})" }
