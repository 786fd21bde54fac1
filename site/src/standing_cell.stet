// The cells that every table of products has.
import ../../src/rankings { Score, Standing }
import ./part_picture { PartPicture }
import ./wording { rating_text }

// `marked` is the number of its reviews that this table counts as marked.
pub view StandingCell(standing: Standing, marked: Int, field: Str) {
  match field {
    "name" => <a class="row-link pictured" href="/products/{standing.id}">
      <PartPicture category={standing.category} color={standing.color} size={26}/>
      <span class="name">{standing.name}</span>
    </a>
    "maker" => <span class="name">{standing.maker.name}</span>
    "marked" => if standing.all.rating is none {
      <span class="muted">"No reviews"</span>
    } else {
      "{marked} of {standing.all.count}"
    }
    "rating" => <ScoreCell score={standing.all}/>
    "independent" => <span class="independent"><ScoreCell score={standing.independent}/></span>
    else => {}
  }
}

view ScoreCell(score: Score) {
  <strong>{rating_text(score.rating)}</strong>
  " "
  <small class="place">
    if score.place is some(place) { "#{place}" }
  </small>
}
