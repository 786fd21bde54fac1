// Where a member writes, edits or deletes their review of a product.
import calls
import editing { Draft }
import icons { Icon }
import widgets/dialog
import widgets/toasts
import ../../src/rankings { Standing }
import ../../src/reviews { ReviewContent }
import ./wording { company_text }

// `saved` is none for a new review.
pub view ReviewForm(product: Standing, saved: ReviewContent?, on.close) {
  var draft = Draft.of(saved?.opinion)
  live warning = Server.reviews.warning(product.id)

  <form
    class="card"
    aria-label="Your review"
    edits={edit @draft}
    key={product.id}
    on.submit={
      if saved is some(review) {
        await Server.reviews.change(review.id, form)
      } else {
        _ = await Server.reviews.write(product.id, form)
      }

      toasts.show("Your review is published.", kind: :success)
      on.close()
    }
  >
    <fieldset class="star-picker">
      <legend>"Your rating"</legend>
      <div>
        for stars in 1..=5 {
          <label class.lit={stars <= (@draft.stars.value() else 0)}>
            <input
              type="radio"
              value={stars}
              checked={edit @draft.stars}
              aria-label={stars.with_noun("star", "stars")}
            />
            <span aria-hidden="true">"★"</span>
          </label>
        }
      </div>
    </fieldset>
    <div>
      <label>
        "What did you think?"
        <textarea
          value={edit @draft.text}
          required
          autofocus
          placeholder="Feel, sound, fit, and how it has worn"
        ></textarea>
      </label>
    </div>
    if @warning is some(some(warning)) {
      <div class="mark">
        <Icon name={icons.gift}/>
        <p>
          "You have a tie to {company_text(warning.company, warning.role)} within a year of "
          match warning.cause {
            :tie_near_today => "today"
            :tie_near_earlier_review => "your earlier review of {product.name}"
          }
          ". If you publish this, it will be marked, and left out of the independent rating."
        </p>
      </div>
    }
    <footer>
      if saved is some(review) { <DeleteButton review={review} on.delete={on.close()}/> }
      <button type="button" on.click={on.close()}>"Cancel"</button>
      <button class="primary">"Publish"</button>
    </footer>
  </form>
}

view DeleteButton(review: ReviewContent, on.delete) {
  live decision = calls.deciding_on(review)

  <button
    type="button"
    class="ghost danger delete"
    on.click={
      if await dialog.confirm("Delete your review?", accept: "Delete", is_destructive: true) {
        await Server.reviews.delete(@decision.seen)
        await on.delete()
      }
    }
  >
    "Delete review"
  </button>
}
