// Reviews, each with the ties that mark it.
import avatar { Avatar }
import icons { Icon }
import locale
import extra/data_table/pagination { Pagination }
import widgets/tabs
import ../../src/account
import ../../src/shown { ShownReview }
import ./folded_words { FoldedWords }
import ./moderator_buttons { TakeDownButton }
import ./wording { company_text, tie_text }

const page_size = 20

table Choice   | label: Str    | if_empty: Str {
  every_review | "All"         | "There are no reviews yet."
  independent  | "Independent" | "None of these reviews is independent."
  marked       | "Marked"      | "None of these reviews is marked."
}

fn chosen(reviews: [ShownReview], choice: Choice) -> List<ShownReview> {
  reviews.filter(review => choice is :every_review or review.is_marked == (choice is :marked))
}

// On a member's own screen, each review is headed by its product in place of its author.
pub view ReviewList(reviews: List<ShownReview>, by_product: Bool = false) {
  var choice = Choice.every_review
  var wanted_page = 1
  live me = Server.account.me()
  live is_moderator = (@me else none)?.is_moderator == true
  live pages = chosen(reviews, @choice).chunks(page_size).map(page => page.map(it => it))
  live page = min(@wanted_page, @pages.size)

  <div class="stack">
    <tabs.Tabs
      id="reviews"
      aria-label="Reviews"
      items={Choice.all}
      selected={@choice}
      on.select={(@choice, @wanted_page) = (value, 1)}
    >
      view label(tab) { "{tab.label} ({chosen(reviews, tab).size})" }
    </tabs.Tabs>
    <tabs.Panel id="reviews" class="stack">
      if @pages.get(@page - 1) is some(on_page) {
        for review in on_page key review.content.id {
          <ReviewCard review={review} by_product={by_product} is_moderator={@is_moderator}/>
        }
      } else {
        <p class="empty">{@choice.if_empty}</p>
      }
    </tabs.Panel>
    if @pages.size > 1 {
      <Pagination page={@page} page_count={@pages.size} on.change={@wanted_page = value}/>
    }
  </div>
}

view ReviewCard(review: ShownReview, by_product: Bool, is_moderator: Bool) {
  live stars = review.content.opinion.stars

  <article class="card review" class.marked={review.is_marked}>
    <div class="byline">
      if not by_product { <Avatar name={review.author.name}/> }
      <div>
        <h3>
          if by_product {
            <a href="/products/{review.product.id}">{review.product.name}</a>
          } else {
            <a href="/members/{review.author.id}">{review.author.name}</a>
          }
        </h3>
        <small class="muted">
          if by_product { "{review.maker.name} · " }
          {locale.date(review.written_on)}
          if not review.edited_on.is_empty() {
            " · edited {locale.list(review.edited_on.map(day => locale.date(day)))}"
          }
        </small>
      </div>
      <span class="stars" role="img" aria-label="{@stars} out of 5 stars">
        {"★".repeat(@stars)}
        <span class="unlit">{"★".repeat(5 - @stars)}</span>
      </span>
    </div>
    <FoldedWords text={review.content.opinion.text}/>
    if review.is_marked { <Mark review={review}/> }
    if is_moderator { <div><TakeDownButton review={review}/></div> }
  </article>
}

view Mark(review: ShownReview) {
  live companies = Set.of(review.marked_by.map(it => it.tie.maker.name)).into_list()

  <div class="mark">
    <Icon name={icons.gift}/>
    <div>
      <strong>
        "Tied to {locale.list(@companies)}, so it's left out of the independent rating"
      </strong>
      for marking in review.marked_by key marking.tie.id {
        tie = marking.tie
        <p>
          "{company_text(tie.maker.name, marking.role)} · {tie_text(tie.kind, tie.period)}"
          if not tie.note.is_blank() { " · “{tie.note}”" }
          if tie.declared_on > review.written_on {
            " · declared later, on {locale.date(tie.declared_on)}"
          }
        </p>
      }
      if review.more_ties > 0 {
        <p>
          <a href="/members/{review.author.id}">
            "And {review.more_ties.with_noun("more tie", "more ties")}"
          </a>
        </p>
      }
    </div>
  </div>
}
