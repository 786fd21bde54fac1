// A member's ties to each company along the calendar, with their reviews of the products that it
// makes or is a partner in.
import locale
import time { Date }
import ../../share/period { Period, Span, year_after, year_before }
import ../../src/profiles { Profile }
import ../../src/shown { Named }
import ./wording { terms_text, tie_text }

pub view Timeline(profile: Profile) {
  live span = years_around(profile)
  live ties = profile.ties.filter(tie => overlap(tie.period.reach(), @span) is not none)
  live tied_makers = Map.of(@ties, tie => (tie.maker.id, tie.maker)).values()

  if not @ties.is_empty() {
    <figure class="card timeline" aria-label="Ties and reviews over time">
      <div class="years">
        for year in @span.first.year..=@span.last.year { <span>"{year}"</span> }
      </div>
      for maker in @tied_makers { <Lane profile={profile} maker={maker} span={@span}/> }
      <figcaption class="legend">
        <span><i class="swatch tied"></i>"Tie"</span>
        <span><i class="swatch reach"></i>"A year on either side"</span>
        <span><i class="dot marked"></i>"Marked review"</span>
        <span><i class="dot"></i>"Independent review"</span>
        <span><i class="today"></i>"Today"</span>
      </figcaption>
    </figure>
  }
}

view Lane(profile: Profile, maker: Named, span: Span) {
  live partnerships = Map.of(
    profile.tied_partners.filter(it => it.company.id == maker.id),
    it => (it.product_id, it.terms),
  )
  live reviews =
    profile.reviews.filter(it => it.maker.id == maker.id or @partnerships.has(it.product.id))

  <strong>{maker.name}</strong>
  <div class="lane">
    for tie in profile.ties if tie.maker.id == maker.id {
      <Band class="reach" days={tie.period.reach()} span={span}/>
      <Band
        class="swatch tied"
        days={days_of(tie.period)}
        span={span}
        data-tip={tie_text(tie.kind, tie.period)}
      />
    }
    <i class="today" style.left="{percent(profile.today, span)}%"></i>
    for number, review in @reviews key review.content.id {
      // A partner's dates may be why a review inside the tie's reach isn't marked.
      part = if @partnerships.get(review.product.id) is some(terms) {
        " · {terms_text(terms)}"
      } else {
        ""
      }
      for i, day in [review.written_on] + review.edited_on key i {
        label = "{review.product.name}, {if i == 0 { "reviewed" } else { "edited" }} {locale.date(day)}{part}"
        <a
          class="dot row-{number % 3}"
          class.marked={review.is_marked}
          style.left="{percent(day, span)}%"
          href="/products/{review.product.id}"
          aria-label={label}
          data-tip={label}
        ></a>
      }
    }
  </div>
}

// A tie that's still going runs off the end of the timeline, as its reach does.
fn days_of(period: Period) -> Span {
  Span { first: period.first, last: period.last else period.reach().last }
}

view Band(days: Span, span: Span, ...i) {
  if overlap(days, span) is some(part) {
    <i
      style.left="{percent(part.first, span)}%"
      style.right="{100.0 - percent(part.last, span)}%"
      ...
    ></i>
  }
}

// Whole years, from the one before the first review to the one after this.
fn years_around(profile: Profile) -> Span {
  earliest = profile.reviews.map(review => review.written_on).min() else profile.today
  Span {
    first: Date { year: year_before(min(earliest, profile.today)).year, month: 1, day: 1 },
    last: Date { year: year_after(profile.today).year, month: 12, day: 31 },
  }
}

fn overlap(a: Span, b: Span) -> Span? {
  (first, last) = (max(a.first, b.first), min(a.last, b.last))
  if first <= last { Span { first, last } } else { none }
}

// How far along the span a day is, to the nearest quarter of a percent.
fn percent(day: Date, span: Span) -> F64 {
  fraction = F64(time.days_between(span.first, day)) / F64(time.days_between(span.first, span.last))
  (400.0 * fraction).round() / 4.0
}
