import calls { Edit }
import test_tabs { css, open_tab }
import server/scenarios { anonymous }
import ./actions { change_stars, declared, listed, reviewed, signed_in, skip_to }
import ./catalog { Details }
import ./club { club, club_with_drops, club_with_vendor }
import ./main { play }
import ./people
import ./profiles
import ./readings { id_of, listing, ranking, table_rows }
import ./state { Name }

with scenarios

fn drops() -> List<Text> {
  anonymous().send(Server.rankings.board(none)).drops.map(it => "{it.name} {it.places_lost else 0}")
}

test "a visitor gets each product's rating and place, with and without the marked reviews" {
  play(() => {
    _ = club()
    expect ranking() == [
      "Silent 5.00 #1 / none",
      "Red 4.33 #2 / 4.00 #2",
      "Caps 4.00 #3 / 3.00 #3",
      "Blue 3.67 #4 / 4.50 #1",
      "Unseen none / none",
    ]
    expect ranking(:keycaps) == ["Caps 4.00 #1 / 3.00 #1"]
    expect drops().is_empty()
  })
}

test "equal ratings share a place" {
  play(() => {
    it = club()
    _ = (reviewed(it.bo, it.silent, 2), reviewed(it.admin, it.red, 1), reviewed(it.cy, it.caps, 3))
    expect ranking()[..4] == [
      "Blue 3.67 #1 / 4.50 #1",
      "Caps 3.67 #1 / 3.00 #2",
      "Red 3.50 #3 / 3.00 #2",
      "Silent 3.50 #3 / 2.00 #4",
    ]
    expect drops() == ["Caps 1", "Silent 1"]
  })
}

test "the longest fall comes first" {
  play(() => {
    _ = club_with_drops()
    expect ranking()[..4] == [
      "Caps 4.33 #1 / 3.00 #4",
      "Red 4.33 #1 / 4.00 #2",
      "Silent 4.33 #1 / 4.00 #2",
      "Blue 3.75 #4 / 4.33 #1",
    ]
    expect drops() == ["Caps 3", "Red 1", "Silent 1"]
  })
}

test "a tie that's declared years later still marks the reviews of all the maker's products" {
  play(() => {
    acme = club().acme
    skip_to("2031-01-01")
    _ = declared(signed_in("Bo"), acme, "2028-03-02")
    expect ranking().has("Caps 4.00 #3 / 3.00 #3")
    _ = declared(signed_in("Bo"), acme, "2028-03-01")
    expect ranking().has("Caps 4.00 #3 / none")
  })
}

test "editing an old review after a gift marks it, but saving it unchanged doesn't" {
  play(() => {
    it = club()
    review = reviewed(it.bo, it.silent, 3)
    skip_to("2029-01-01")
    bo = signed_in("Bo")
    _ = declared(bo, it.bolt, "2028-12-25", kind: :gift)
    change_stars(bo, review, 3)
    expect ranking(:switch).has("Silent 4.00 #2 / 3.00 #3")
    change_stars(bo, review, 5)
    expect ranking(:switch).has("Silent 5.00 #1 / none")
  })
}

test "the marks follow a product to its new maker" {
  play(() => {
    it = club()
    details = listing(it.admin, it.red).details
    moving = Edit.of(details, Details { ..details, maker_id: it.bolt })
    _ = it.admin.send(Server.catalog.edit_product(it.red, moving))
    expect ranking().has("Red 4.33 #2 / 4.50 #1")
  })
}

test "a product with no marked review falls if another rises past it" {
  play(() => {
    it = club()
    plain = listed(it.admin, it.bolt, "Plain")
    _ = (reviewed(it.ann, plain, 5), reviewed(it.bo, plain, 4), reviewed(it.admin, plain, 4))
    _ = reviewed(it.bo, it.silent, 1)
    expect ranking().has("Plain 4.33 #1 / 4.33 #2") and drops().has("Plain 1")
  })
}

test "a disabled member's reviews and ties stay, and still count" {
  play(() => {
    it = club()
    (before, ann_id) = (ranking(), id_of(it.ann))
    it.admin.send(Server.people.set_disabled(ann_id, true))
    profile = anonymous().send(Server.profiles.page(ann_id))
    expect ranking() == before and profile.name == "Ann" and profile.ties.size == 1
    expect profile.reviews.map(review => review.is_marked) == [false, true, true]
  })
}

// ## Through the page

test "the table has every product's figures, and the totals add up" with test_tabs {
  play(() => {
    _ = club()
    tab = open_tab("/")
    expect tab.texts(css(".totals dd")) == ["9", "5", "4"]
    expect table_rows(tab) == [
      "Silent | Bolt | 1 of 1 | 5.00 #1 | – | – | Drops out",
      "Red | Acme | 1 of 3 | 4.33 #2 | 4.00 #2 | −0.33 | Same",
      "Caps | Acme | 1 of 2 | 4.00 #3 | 3.00 #3 | −1.00 | Same",
      "Blue | Bolt | 1 of 3 | 3.67 #4 | 4.50 #1 | +0.83 | ↑ 3",
      "Unseen | Bolt | No reviews | – | – | – | –",
    ]
    expect tab.is_visible("No product falls to a lower place.")
    expect tab.texts(css(".dropouts"))
      == ["Out of the ranking, with only marked reviews: Silent (was #1)"]
  })
}

test "a kind is ranked by itself, but a search keeps the places" with test_tabs {
  play(() => {
    _ = club()
    tab = open_tab("/")
    tab.type("Search products or makers", "caps")
    expect table_rows(tab) == ["Caps | Acme | 1 of 2 | 4.00 #3 | 3.00 #3 | −1.00 | Same"]
    tab.type("Search products or makers", "")
    tab.click(test_tabs.role(:tab, "Keycaps"))
    expect table_rows(tab) == ["Caps | Acme | 1 of 2 | 4.00 #1 | 3.00 #1 | −1.00 | Same"]
    expect tab.texts(css(".totals dd")) == ["2", "1", "1"]
  })
}

test "the cards name the biggest drops, and lead to the product" with test_tabs {
  play(() => {
    caps = club_with_drops().caps
    tab = open_tab("/")
    expect tab.texts(css(".drop h3")) == ["Caps", "Red", "Silent"]
    expect tab.texts(css(".drop .fall strong")) == ["↓3", "↓1", "↓1"]
    expect tab.texts(css(".drop p"))[..2] == ["#1 → #4 · 4.33 → 3.00", "2 of 3 reviews marked"]
    expect table_rows(tab)[0] == "Caps | Acme | 2 of 3 | 4.33 #1 | 3.00 #4 | −1.33 | ↓ 3"
    expect not tab.is_visible(css(".dropouts"))
    expect tab.texts(css(".left .down a")) == ["Caps", "Red", "Silent"]
    tab.click(css(".drop h3", text: "Caps"))
    expect tab.address() == "/products/{caps}"
  })
}

test "a new club's first screen tells its moderator where to begin" with test_tabs {
  play(() => {
    visitor = open_tab("/")
    expect visitor.is_visible("Nothing has been listed here yet.")
    expect not visitor.is_visible("List a product")
    expect signed_in("admin").open_tab("/").is_visible("List a product")
  })
}

test "the chart joins each product's two places" with test_tabs {
  play(() => {
    _ = club()
    tab = open_tab("/")
    expect tab.texts(css(".left a")) == ["Silent", "Red", "Caps", "Blue"]
    expect tab.texts(css(".left .rating")) == ["5.00", "4.33", "4.00", "3.67"]
    expect tab.texts(css(".right a")) == ["Blue", "Red", "Caps", "Silent"]
    expect tab.texts(css(".right .place")) == ["1", "2", "3", "–"]
    expect tab.texts(css(".right .rating")) == ["4.50", "4.00", "3.00", "out"]
    expect tab.attribute(css(".chart path.out"), "d") == "M0 5C50 5 50 35 100 35"
    expect tab.attribute(css(".chart path.up"), "d") == "M0 35C50 35 50 5 100 5"
    expect tab.count(css(".chart path.level")) == 2
  })
}

test "the chart shows how many reviews each rating rests on, on a phone too" with test_tabs {
  play(() => {
    _ = club_with_vendor()
    tab = open_tab("/")
    expect tab.texts(css(".left a")) == ["Silent", "Red", "Caps", "Blue"]
    expect tab.texts(css(".left .count")) == ["1 review", "3 reviews", "2 reviews", "3 reviews"]
    expect tab.texts(css(".right a")) == ["Red", "Blue", "Caps", "Silent"]
    expect tab.texts(css(".right .place")) == ["1", "1", "3", "–"]
    expect tab.texts(css(".right .count")) == ["2 reviews", "1 review", "1 review", "0 reviews"]

    tab.resize(390, 800)
    expect tab.bounding_boxes(css(".chart .count")).count(box => box.width > 0.0) == 8
  })
}

test "the chart has the top ten of either ranking, and no others" with test_tabs {
  play(() => {
    it = club()
    for letter in "ABCDEFGHIJK".chars {
      _ = reviewed(it.ann, listed(it.admin, it.acme, Name.of("{letter}") else never), 5)
    }

    tab = open_tab("/")
    expect tab.texts(css(".left a")).join(" ") == "A B C D E F G H I J Red Caps Blue"
    expect tab.texts(css(".right a")).join(" ") == "Blue Red Caps A B C D E F G H I J"
  })
}

test "each column sorts by its own figure, and blanks go last" with test_tabs {
  play(() => {
    _ = club()
    tab = open_tab("/")
    for (column, order) in [
      ("Independent", "Caps Red Blue Silent Unseen"),
      ("Change", "Caps Red Blue Silent Unseen"),
      ("Places", "Blue Red Caps Silent Unseen"),
      ("Everyone", "Blue Caps Red Silent Unseen"),
    ] {
      tab.click(css("th button", text: column))
      expect tab.texts(css("tbody a")).join(" ") == order
    }
  })
}
