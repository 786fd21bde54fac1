// One product, with both of its ratings and its reviews.
import ../../src/products
import ./layout { PageLayout }
import ./part_picture { PartPicture }
import ./rating_panel { RatingPanel }
import ./review_list { ReviewList }

view ProductScreen(id: Text) at "/products/{id}" in PageLayout {
  live page = await Server.products.page(id)
  live product = @page.standing

  <title>"{@product.name} by {@product.maker.name}"</title>
  <header>
    <div class="pictured">
      <PartPicture category={@product.category} color={@product.color} size={68}/>
      <hgroup>
        <h1>{@product.name}</h1>
        <p>
          "{@product.category.label} by "
          <a href="/makers/{@product.maker.id}">{@product.maker.name}</a>
          if not @page.summary.is_blank() { " · {@page.summary}" }
        </p>
      </hgroup>
    </div>
  </header>
  if @page.reviews.is_empty() {
    <p class="empty">"Nobody has reviewed {@product.name} yet."</p>
  } else {
    <div class="with-aside">
      <RatingPanel standing={@product} reviews={@page.reviews}/>
      <ReviewList reviews={@page.reviews}/>
    </div>
  }
}
