// One member's ties and reviews.
import avatar { Avatar }
import ../../src/account
import ../../src/profiles
import ./declare_form { DeclareButton }
import ./layout { PageLayout }
import ./request_list { OwnRequests }
import ./review_list { ReviewList }
import ./tie_table { TieTable }
import ./timeline { Timeline }
import ./wording { reviews_text }

view MemberScreen(id: Text) at "/members/{id}" in PageLayout {
  live profile = await Server.profiles.page(id)
  live me = await Server.account.me()
  live marked = @profile.reviews.count(review => review.is_marked)

  <title>{@profile.name}</title>
  <header>
    <div class="pictured">
      <Avatar name={@profile.name} class="large"/>
      <hgroup>
        <h1>{@profile.name}</h1>
        <p>
          "{reviews_text(@profile.reviews.size)}, {@marked} marked · {@profile.ties.size.with_noun("tie", "ties")}"
        </p>
      </hgroup>
    </div>
    if @me?.id == id { <DeclareButton class="primary"/> }
  </header>
  <section>
    <h2>"Ties to makers"</h2>
    if @profile.ties.is_empty() {
      <p class="empty">
        if @me?.id == id {
          "Had a free sample, a gift or work from a maker? Declare it here, however long ago it was."
        } else {
          "{@profile.name} has no ties on record."
        }
      </p>
    } else {
      <Timeline profile={@profile}/>
      <TieTable ties={@profile.ties} scope={:one_member}/>
      if @me?.id == id { <OwnRequests/> }
    }
  </section>
  <section>
    <h2>"Reviews"</h2>
    <ReviewList reviews={@profile.reviews} by_product={true}/>
  </section>
}
