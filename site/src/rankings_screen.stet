// The first screen: which products drop most without their marked reviews, and the whole ranking.
import icons { Icon }
import widgets/tabs
import ../../share/vocabulary { Category }
import ../../src/account
import ../../src/rankings { Board, Standing }
import ./figures { marked_count }
import ./layout { PageLayout }
import ./part_picture { PartPicture }
import ./slope_chart { SlopeChart }
import ./standings_table { StandingsTable }
import ./wording { rating_text }

const choices: List<Category?> = [none, some(:switch), some(:keycaps)]

view RankingsScreen(edit kind: Category? = none) at "/" in PageLayout {
  live board = await Server.rankings.board(@kind)
  live me = await Server.account.me()

  <div class="hero">
    <hgroup>
      <h1>"Good switch, or " <em>"free"</em> " switch?"</h1>
      <p>
        "Our members declare their gifts and jobs from makers. Any review within a year of one is marked, and every product is ranked twice: with those reviews, and without."
      </p>
    </hgroup>
    <Totals standings={@board.standings}/>
  </div>
  <tabs.Tabs
    id="kinds"
    aria-label="What to rank"
    items={choices}
    selected={@kind}
    on.select={@kind = value}
  >
    view label(choice) { {choice?.plural else "Everything"} }
  </tabs.Tabs>
  <tabs.Panel id="kinds" class="board">
    if @board.standings.is_empty() {
      <div class="empty">
        <p>"Nothing has been listed here yet."</p>
        if @me?.is_moderator == true {
          <a class="button primary" href="/catalog">"List a product"</a>
        }
      </div>
    } else {
      if @board.standings.any(it => it.all.count > 0) {
        <div class="with-aside">
          <Drops board={@board}/>
          <section class="stack">
            <hgroup>
              <h2>"The ranking, twice"</h2><p>"Follow a line to see where a product lands."</p>
            </hgroup>
            <SlopeChart standings={@board.standings}/>
          </section>
        </div>
      }
      <section class="stack">
        <h2>"Every product"</h2>
        <StandingsTable standings={@board.standings}/>
      </section>
    }
  </tabs.Panel>
}

view Totals(standings: List<Standing>) {
  live total = standings.sum(it => it.all.count)
  live independent = standings.sum(it => it.independent.count)

  <dl class="totals">
    <div><dt>"Reviews"</dt><dd>{@total.with_commas()}</dd></div>
    <div class="independent"><dt>"Independent"</dt><dd>{@independent.with_commas()}</dd></div>
    <div class="tied"><dt>"Marked"</dt><dd>{standings.sum(marked_count).with_commas()}</dd></div>
  </dl>
}

view Drops(board: Board) {
  live dropouts = board.standings.filter(it => it.all.count > 0 and it.independent.count == 0)

  <section class="stack">
    <hgroup><h2>"Biggest drops"</h2><p>"When the marked reviews are left out."</p></hgroup>
    if board.drops.is_empty() { <p class="empty">"No product falls to a lower place."</p> }
    for i, standing in board.drops if i < 3 { <DropCard standing={standing}/> }
    if not @dropouts.is_empty() {
      <div class="mark dropouts">
        <Icon name={icons.gift}/>
        <p>
          <strong>"Out of the ranking, with only marked reviews: "</strong>
          for i, standing in @dropouts {
            if i > 0 { ", " }
            <a href="/products/{standing.id}">{standing.name}</a>
            " (was #{standing.all.place else 0})"
          }
        </p>
      </div>
    }
  </section>
}

view DropCard(standing: Standing) {
  live marked = marked_count(standing)

  <a class="card drop" href="/products/{standing.id}">
    <PartPicture category={standing.category} color={standing.color} size={44}/>
    <div>
      <h3>{standing.name}</h3>
      <p>
        "#{standing.all.place else 0} → #{standing.independent.place else 0} · "
        "{rating_text(standing.all.rating)} → {rating_text(standing.independent.rating)}"
      </p>
      <p>"{@marked} of {wording.reviews_text(standing.all.count)} marked"</p>
    </div>
    <div class="fall">
      <strong>"↓{standing.places_lost else 0}"</strong>
      <small>
        if standing.places_lost == 1 { "place" } else { "places" }
      </small>
    </div>
  </a>
}
