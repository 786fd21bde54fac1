// How the screens write figures and dates.
import locale
import ../../share/period { Period }
import ../../src/ratings { Rating }

pub fn rating_text(rating: Rating?) -> Text {
  if rating is some(known) { "{known}" } else { "–" }
}

pub fn reviews_text(count: Int) -> Text { count.with_noun("review", "reviews") }

// What leaving out the marked reviews does to a rating.
pub fn change_text(change: Rating) -> Text {
  if change < 0 { "−{-change}" } else if change > 0 { "+{change}" } else { "{change}" }
}

pub fn period_text(period: Period) -> Text {
  if period.first == period.last { return locale.date(period.first) }
  "{locale.date(period.first)} to {locale.date(period.last)}"
}
