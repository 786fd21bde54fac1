// A product's two ratings side by side, and where its stars came from.
import ../../src/rankings { Score, Standing }
import ../../src/shown { ShownReview }
import ./figures { marked_count }
import ./wording { rating_text, reviews_text }

pub view RatingPanel(standing: Standing, reviews: List<ShownReview>) {
  <aside class="card stack" aria-label="Ratings">
    <div class="scores">
      <ScoreFigure class="all" label="Everyone" score={standing.all}/>
      <ScoreFigure class="independent" label="Independent" score={standing.independent}/>
    </div>
    <p class="verdict">{verdict(standing)}</p>
    <StarBars reviews={reviews}/>
    <p class="legend">
      <span><i class="swatch independent"></i>"Independent"</span>
      <span><i class="swatch tied"></i>"Marked"</span>
    </p>
  </aside>
}

view ScoreFigure(label: Str, score: Score, ...dl) {
  <dl ...>
    <dt>{label}</dt>
    <dd class="figure">{rating_text(score.rating)}</dd>
    <dd>{reviews_text(score.count)}</dd>
    <dd>
      if score.place is some(place) { "#{place} overall" } else { "Not ranked" }
    </dd>
  </dl>
}

fn verdict(standing: Standing) -> Text {
  marked = marked_count(standing)
  if marked == 0 {
    return "None of its reviews is marked, so the two ratings are the same."
  }

  (some(all), some(independent)) = (standing.all.rating, standing.independent.rating)
    else return "Every review is marked, so it has no independent rating yet."

  without = "Without {marked.with_noun("marked review", "marked reviews")}, its rating"
  if independent < all { return "{without} falls by {all - independent}." }
  if independent > all {
    "{without} rises by {independent - all}."
  } else {
    "{without} is the same."
  }
}

view StarBars(reviews: List<ShownReview>) {
  live most = [1, 2, 3, 4, 5].map(stars => with_stars(reviews, stars).size).max() else 0

  <ul class="bars">
    for stars in [5, 4, 3, 2, 1] {
      given = with_stars(reviews, stars)
      marked = given.count(review => review.is_marked)
      independent = given.size - marked
      label = "{stars.with_noun("star", "stars")}: {independent} independent, {marked} marked"
      <li>
        <span aria-hidden="true">"{stars} ★"</span>
        <span class="bar" role="img" aria-label={label} data-tip={label}>
          <i class="swatch independent" style.width="{100 * independent / max(@most, 1)}%"></i>
          <i class="swatch tied" style.width="{100 * marked / max(@most, 1)}%"></i>
        </span>
        <span class="number" aria-hidden="true">"{given.size}"</span>
      </li>
    }
  </ul>
}

fn with_stars(reviews: [ShownReview], stars: Int) -> List<ShownReview> {
  reviews.filter(review => review.content.opinion.stars == stars)
}
