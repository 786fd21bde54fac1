// One product, with both of its ratings, its partners and its reviews.
import icons { Icon }
import ../../src/account
import ../../src/products
import ./declare_form { DeclareButton }
import ./layout { PageLayout }
import ./part_picture { PartPicture }
import ./partner_list { PartnerList }
import ./rating_panel { RatingPanel }
import ./review_form { ReviewForm }
import ./review_list { ReviewList }
import ./sign_in { SignInForm }

// A visitor who is sent to `writing` signs in first, and comes back to the form.
view ProductScreen(id: Text, edit writing: Bool = false) at "/products/{id}" in PageLayout {
  live page = await Server.products.page(id)
  live product = @page.standing
  live me = await Server.account.me()
  live is_moderator = @me?.is_moderator == true
  live own_review = @page.reviews.first_where(review => review.author.id == @me?.id)?.content

  <title>"{@product.name} by {@product.maker.name}"</title>
  <header>
    <div class="pictured">
      <PartPicture category={@product.category} color={@product.color} size={68}/>
      <hgroup>
        <h1>{@product.name}</h1>
        <p>
          "{@product.category.label} by "
          <a href="/makers/{@product.maker.id}">{@product.maker.name}</a>
          if not @page.summary.is_blank() { " · {@page.summary}" }
        </p>
      </hgroup>
    </div>
    if @me is not none { <DeclareButton maker_id={@product.maker.id}/> }
    if not @writing {
      <button class="primary" on.click={@writing = true}>
        <Icon name={icons.pencil}/>
        if @own_review is none { "Write a review" } else { "Edit your review" }
      </button>
    }
  </header>
  if @writing and @me is none { <SignInForm/> }
  if @writing and @me is not none {
    <ReviewForm product={@product} saved={@own_review} on.close={@writing = false}/>
  }
  if @page.reviews.is_empty() {
    <p class="empty">"Nobody has reviewed {@product.name} yet."</p>
    <PartnerList product={@product} partners={@page.partners} is_moderator={@is_moderator}/>
  } else {
    <div class="with-aside">
      <div class="stack">
        <RatingPanel standing={@product} reviews={@page.reviews}/>
        <PartnerList product={@product} partners={@page.partners} is_moderator={@is_moderator}/>
      </div>
      <ReviewList reviews={@page.reviews}/>
    </div>
  }
}
