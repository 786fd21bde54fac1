import test_tabs { BrowserTab, css, open_tab }
import server/scenarios { anonymous, kill, start, wait }
import ../share/period { Period }
import ./actions {
  change_stars, declared, joined, listed, listed_acme, plain_words, reviewed, sign_in_by_form,
  signed_in, skip_to,
}
import ./catalog
import ./club { club }
import ./main { day, play }
import ./moderation
import ./products
import ./readings { id_of, listing, log_size, ranking, seen_review }
import ./ties

with scenarios

fn red_switch() -> Text { listed(signed_in("admin"), listed_acme(), "Red") }

test "a member has one review of a product at a time" {
  play(() => {
    (red, ann) = (red_switch(), joined("ann"))
    first = reviewed(ann, red, 5)
    expect reviewed(ann, red, 4) fails e
      and e.message == "You've already reviewed Red. You can edit that review."
    ann.send(Server.reviews.delete(Seen.of(first)))
    _ = reviewed(ann, red, 4)
  })
}

test "only its author can edit or delete a review" {
  play(() => {
    red = red_switch()
    review = reviewed(joined("ann"), red, 5)
    for other in [joined("bo"), signed_in("admin")] {
      expect change_stars(other, review, 1) fails e and e.message == "That isn't your review."
      expect other.send(Server.reviews.delete(Seen.of(review))) fails e and e.kind is :forbidden
    }

    expect reviewed(anonymous(), red, 5) fails e and e.kind is :signed_out
  })
}

test "a review isn't edited or deleted from a screen that's out of date" {
  play(() => {
    (red, ann) = (red_switch(), joined("ann"))
    review = reviewed(ann, red, 5)
    change_stars(ann, review, 3)
    expect change_stars(ann, review, 1) fails e and e.code == "changed_elsewhere"
    expect ann.send(Server.reviews.delete(Seen.of(review))) fails e
      and e.code == "changed_elsewhere"
  })
}

test "a product can't be removed while it has reviews, or reviewed once it's removed" {
  play(() => {
    (red, ann, admin) = (red_switch(), joined("ann"), signed_in("admin"))
    review = reviewed(ann, red, 5)
    removing = Server.catalog.remove_product(Seen.of(listing(admin, red)))
    expect admin.send(removing) fails e and e.message == "Red has reviews, so it can't be removed."
    ann.send(Server.reviews.delete(Seen.of(review)))
    admin.send(removing)
    expect reviewed(ann, red, 5) fails e and e.message == "That product isn't listed."
  })
}

test "a review that's written again is marked by a tie that's declared for its first day" {
  play(() => {
    it = club()
    skip_to("2029-01-01")
    (ann, cy, admin) = (signed_in("Ann"), signed_in("Cy"), signed_in("admin"))
    sample_day = day("2027-02-01")
    previewing = Server.ties.preview(it.bolt, Period { first: sample_day, last: sample_day })
    ann.send(Server.reviews.delete(seen_review(it.blue, by: "Ann")))
    expect ann.send(previewing).is_empty() and ann.send(Server.reviews.warning(it.blue)) is none
    _ = reviewed(ann, it.blue, 4)
    expect ranking().has("Blue 3.67 #4 / 4.50 #1") and ann.send(previewing) == ["Blue"]

    _ = declared(ann, it.bolt, "2027-02-01")
    expect ranking().has("Blue 3.67 #4 / 5.00 #1")
    expect ann.send(Server.products.page(it.blue)).standing.independent.count == 1

    cy.send(Server.reviews.delete(seen_review(it.silent, by: "Cy")))
    admin.send(Server.catalog.remove_product(Seen.of(listing(admin, it.silent))))
    expect ranking().size == 4
  })
}

test "a deleted review leaves no trace on any screen" with test_tabs {
  play(() => {
    it = club()
    tab = each(anonymous(), it.admin, it.ann).open_tab("/")
    own: List<Text> = ["/products/{it.silent}", "/makers/{it.bolt}", "/members/{id_of(it.ann)}"]
    addresses = own + ["/", "/makers", "/ties", "/log"]
    _ = declared(it.ann, it.bolt, "2027-02-01")
    before = addresses.map(address => screen_at(tab, address))
    it.ann.send(Server.reviews.delete(Seen.of(reviewed(it.ann, it.silent, 1))))
    expect addresses.map(address => screen_at(tab, address)) == before
  })
}

fn screen_at(tab: BrowserTab, address: Str) -> Text {
  tab.visit(address)
  tab.screen()
}

test "a caller who skips the page still can't give six stars" {
  play(() => {
    (red, ann) = (red_switch(), joined("ann"))
    for (stars, status) in [(0, 400), (6, 400), (5, 200)] {
      body = `{"product_id":"ID","opinion":{"stars":N,"text":"Hi"}}`
        .replace("N", "{stars}")
        .replace("ID", red)
      expect ann.post("/_calls/reviews/write", body).status() == status
    }
  })
}

// ## Through the page

test "a visitor signs in to write a review, and then edits and deletes it" with test_tabs {
  play(() => {
    tab = open_tab("/products/{club().silent}")
    tab.click("Write a review")
    sign_in_by_form(tab, "Bo", "a-password")
    tab.type("What did you think?", "Mushy.")
    tab.click("Publish")
    expect tab.count(css(".field-error")) == 1 and tab.value("What did you think?") == "Mushy."
    tab.click("2 stars")
    tab.click("Publish")
    expect tab.texts(css("dd.figure")) == ["3.50", "2.00"]

    tab.click("Edit your review")
    expect tab.is_checked("2 stars")
    tab.click("3 stars")
    tab.click("Publish")
    expect tab.texts(css("dd.figure")) == ["4.00", "3.00"]
    expect tab.texts(css(".words")) == ["Mushy.", plain_words]

    tab.click("Edit your review")
    tab.click("Delete review")
    tab.click("Delete")
    expect tab.texts(css("dd.figure")) == ["5.00", "–"] and tab.is_visible("Write a review")
  })
}

test "the form warns just those whose review will be marked" with test_tabs {
  play(() => {
    it = club()
    for (member, product, is_warned) in [
      (it.ann, it.red, true),
      (it.ann, it.blue, false),
      (it.bo, it.red, false),
    ] {
      tab = member.open_tab("/products/{product}")
      tab.click("Edit your review")
      expect tab.is_visible(css("form .mark")) == is_warned
    }
  })
}

test "a marked review that's removed and written again after the year is still marked"
    with test_tabs {
  play(() => {
    (it, is_taken_down) = (club(), each(false, true))
    skip_to("2028-01-16")
    ann = signed_in("Ann")
    first = seen_review(it.caps, by: "Ann")
    if is_taken_down {
      signed_in("admin").send(Server.moderation.take_down_review(first, "Rude."))
    } else {
      ann.send(Server.reviews.delete(first))
    }

    expect log_size() == if is_taken_down { 1 } else { 0 }
    kill()
    start([])
    tab = ann.open_tab("/products/{it.caps}")
    expect tab.texts(css("dd.figure")) == ["3.00", "3.00"] and tab.is_visible("All (1)")

    tab.click("Write a review")
    expect tab.value("What did you think?") == ""
    warning = tab.texts(css("form .mark")).join("")
    tab.click("5 stars")
    tab.type("What did you think?", "Still lovely.")
    tab.click("Publish")
    expect tab.texts(css("dd.figure")) == ["4.00", "3.00"]
    expect tab.is_visible("All (2)") and tab.is_visible("Independent (1)")
    expect warning.contains("your earlier review of Caps. If you publish this, it will be marked")
    expect tab.texts(css(".review.marked h3")) == ["Ann"]
    expect tab.texts(css(".review small")) == ["Mar 1, 2027", "Mar 1, 2027 · edited Jan 16, 2028"]
  })
}

test "a review is published once, whatever the network does" with test_tabs {
  play(() => {
    tab = joined("ann").open_tab("/products/{red_switch()}")
    tab.click("Write a review")
    tab.click("4 stars")
    tab.type("What did you think?", "Smooth.")
    tab.set_network(
      each(:lost_request(1), :lost_reply(1), :repeat(5s)),
      only: "/_calls/reviews/write",
    )
    tab.click("Publish")
    wait(45s)
    expect tab.texts(css(".words")) == ["Smooth."] and tab.is_visible("Edit your review")
    expect tab.count(css(".form-error")) == 0
  })
}

test "an edit doesn't overwrite one from another device until the member says so" with test_tabs {
  play(() => {
    it = club()
    editor = "/products/{it.red}?writing=true"
    (laptop, phone) = (it.bo.open_tab(editor), it.bo.open_tab(editor, browser: "phone"))
    laptop.type("What did you think?", "Scratchy.")
    phone.type("What did you think?", "Smooth.")
    laptop.click("Publish")
    phone.click("Publish")
    expect phone.has_text(css("form"), "This changed to “Scratchy.” while you were editing")
    phone.click("Keep mine")
    phone.click("Publish")
    expect phone.texts(css(".words")) == [plain_words, "Smooth.", plain_words]
  })
}
