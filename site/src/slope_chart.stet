// The top of the two rankings side by side, with a line from each product to itself.
import ../../src/rankings { Score, Standing }
import ./wording { rating_text, reviews_text }

// A product is drawn if it's among this many at the top of either ranking.
const top = 10

// `standings` is in the order of the ranking that has every review.
pub view SlopeChart(standings: List<Standing>) {
  live rated = standings.filter(it => it.all.count > 0)
  live leaders = by_independent(@rated).chunks(top).first()?.map(it => it.id) else []
  live left = @rated.filter(it => position(@rated, it) < top or @leaders.has(it.id))
  live right = by_independent(@left)
  var hovered: Text? = none

  <div class="card chart" class.has-hover={@hovered is not none} on.pointerleave={@hovered = none}>
    <h3>"Everyone"</h3>
    <h3 class="independent">"Independent"</h3>
    <ol class="left" aria-label="Ranking with every review">
      for standing in @left {
        <Entry standing={standing} score={standing.all} hovered={edit @hovered}/>
      }
    </ol>
    <svg viewBox="0 0 100 {@left.size * 10}" preserveAspectRatio="none" aria-hidden="true">
      for i, standing in @left {
        (from, to) = (10 * i + 5, 10 * position(@right, standing) + 5)
        <path
          class={direction(standing)}
          class.hovered={@hovered == standing.id}
          d="M0 {from}C50 {from} 50 {to} 100 {to}"
        />
      }
    </svg>
    <ol class="right" aria-label="Ranking with independent reviews">
      for standing in @right {
        <Entry standing={standing} score={standing.independent} hovered={edit @hovered}/>
      }
    </ol>
  </div>
}

view Entry(standing: Standing, score: Score, edit hovered: Text?) {
  <li
    class={direction(standing)}
    class.hovered={@hovered == standing.id}
    on.pointerenter={@hovered = standing.id}
  >
    <span class="place">
      if score.place is some(place) { "{place}" } else { "–" }
    </span>
    <div>
      <a href="/products/{standing.id}">{standing.name}</a>
      <small class="count">{reviews_text(score.count)}</small>
    </div>
    <span class="rating">
      if score.rating is none { "out" } else { {rating_text(score.rating)} }
    </span>
  </li>
}

fn by_independent(standings: [Standing]) -> List<Standing> {
  standings.sorted_by(it => (it.independent.place is none, it.independent.place else 0))
}

fn position(standings: [Standing], standing: Standing) -> Int {
  standings.find_where(it => it.id == standing.id) else panic("both sides have the same products")
}

fn direction(standing: Standing) -> Literal {
  match standing.places_lost {
    none => "out"
    some(lost) => if lost > 0 { "down" } else if lost < 0 { "up" } else { "level" }
  }
}
