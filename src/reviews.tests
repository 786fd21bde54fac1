import server/scenarios { TestClient, anonymous }
import ./account { joined, signed_in }
import ./catalog { listed, listing }
import ./main { play }

with scenarios

const plain_words = "It types."

// Writes a review, and returns it as a page would show it.
pub fn reviewed(
  member: TestClient,
  product_id: Str,
  stars: Stars,
  text: ReviewText = plain_words,
) -> ReviewContent {
  opinion = Opinion { stars, text }
  ReviewContent { id: member.send(Server.reviews.write(product_id, opinion)), opinion }
}

pub fn change_stars(member: TestClient, review: ReviewContent, stars: Stars) {
  changed = Opinion { ..review.opinion, stars }
  _ = member.send(Server.reviews.change(review.id, Edit.of(review.opinion, changed)))
}

fn red_switch() -> Text {
  admin = signed_in("admin")
  listed(admin, admin.send(Server.catalog.add_maker("Acme")), "Red")
}

test "a member has one review of a product at a time" {
  play(() => {
    (red, ann) = (red_switch(), joined("ann"))
    first = reviewed(ann, red, 5)
    expect reviewed(ann, red, 4) fails e
      and e.message == "You've already reviewed Red. You can edit that review."
    ann.send(Server.reviews.delete(Seen.of(first)))
    _ = reviewed(ann, red, 4)
  })
}

test "only its author can edit or delete a review" {
  play(() => {
    red = red_switch()
    review = reviewed(joined("ann"), red, 5)
    for other in [joined("bo"), signed_in("admin")] {
      expect change_stars(other, review, 1) fails e and e.message == "That isn't your review."
      expect other.send(Server.reviews.delete(Seen.of(review))) fails e and e.kind is :forbidden
    }

    expect reviewed(anonymous(), red, 5) fails e and e.kind is :signed_out
  })
}

test "a review isn't edited or deleted from a screen that's out of date" {
  play(() => {
    (red, ann) = (red_switch(), joined("ann"))
    review = reviewed(ann, red, 5)
    change_stars(ann, review, 3)
    expect change_stars(ann, review, 1) fails e and e.code == "changed_elsewhere"
    expect ann.send(Server.reviews.delete(Seen.of(review))) fails e
      and e.code == "changed_elsewhere"
  })
}

test "a product can't be removed while it has reviews, or reviewed once it's removed" {
  play(() => {
    (red, ann, admin) = (red_switch(), joined("ann"), signed_in("admin"))
    review = reviewed(ann, red, 5)
    removing = Server.catalog.remove_product(Seen.of(listing(admin, red)))
    expect admin.send(removing) fails e and e.message == "Red has reviews, so it can't be removed."
    ann.send(Server.reviews.delete(Seen.of(review)))
    admin.send(removing)
    expect reviewed(ann, red, 5) fails e and e.message == "That product isn't listed."
  })
}

test "a caller who skips the page still can't give six stars" {
  play(() => {
    (red, ann) = (red_switch(), joined("ann"))
    for (stars, status) in [(0, 400), (6, 400), (5, 200)] {
      body = `{"product_id":"ID","opinion":{"stars":N,"text":"Hi"}}`
        .replace("N", "{stars}")
        .replace("ID", red)
      expect ann.post("/_calls/reviews/write", body).status() == status
    }
  })
}
