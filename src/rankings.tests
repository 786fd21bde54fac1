import calls { Edit }
import server/scenarios { anonymous }
import ./account { signed_in }
import ./catalog { Details, listing }
import ./club { club, skip_to }
import ./main { play }
import ./reviews { change_stars, reviewed }
import ./ties { declared }

with scenarios

// Each product, with its rating and place by every review, and then by the independent ones.
pub fn ranking(category: Category? = none) -> List<Text> {
  anonymous()
    .send(Server.rankings.board(category)).standings
    .map(it => "{it.name} {described(it.all)} / {described(it.independent)}")
}

fn described(score: Score) -> Text {
  if score.rating is some(rating) { "{rating} #{score.place else 0}" } else { "none" }
}

fn drops() -> List<Text> {
  anonymous().send(Server.rankings.board(none)).drops.map(it => "{it.name} {it.places_lost else 0}")
}

test "a visitor gets each product's rating and place, with and without the marked reviews" {
  play(() => {
    _ = club()
    expect ranking() == [
      "Silent 5.00 #1 / none",
      "Red 4.33 #2 / 4.00 #2",
      "Caps 4.00 #3 / 3.00 #3",
      "Blue 3.67 #4 / 4.50 #1",
      "Unseen none / none",
    ]
    expect ranking(:keycaps) == ["Caps 4.00 #1 / 3.00 #1"]
    expect drops().is_empty()
  })
}

test "equal ratings share a place" {
  play(() => {
    it = club()
    _ = (reviewed(it.bo, it.silent, 2), reviewed(it.admin, it.red, 1), reviewed(it.cy, it.caps, 3))
    expect ranking()[..4] == [
      "Blue 3.67 #1 / 4.50 #1",
      "Caps 3.67 #1 / 3.00 #2",
      "Red 3.50 #3 / 3.00 #2",
      "Silent 3.50 #3 / 2.00 #4",
    ]
    expect drops() == ["Caps 1", "Silent 1"]
  })
}

test "the longest fall comes first" {
  play(() => {
    it = club()
    _ = (reviewed(it.ann, it.silent, 4), reviewed(it.cy, it.caps, 5))
    _ = (declared(it.cy, it.acme, "2027-03-01"), reviewed(it.bo, it.silent, 4))
    _ = reviewed(it.admin, it.blue, 4)
    expect ranking()[..4] == [
      "Caps 4.33 #1 / 3.00 #4",
      "Red 4.33 #1 / 4.00 #2",
      "Silent 4.33 #1 / 4.00 #2",
      "Blue 3.75 #4 / 4.33 #1",
    ]
    expect drops() == ["Caps 3", "Red 1", "Silent 1"]
  })
}

test "a tie that's declared years later still marks the reviews of all the maker's products" {
  play(() => {
    acme = club().acme
    skip_to("2031-01-01")
    _ = declared(signed_in("Bo"), acme, "2028-03-02")
    expect ranking().has("Caps 4.00 #3 / 3.00 #3")
    _ = declared(signed_in("Bo"), acme, "2028-03-01")
    expect ranking().has("Caps 4.00 #3 / none")
  })
}

test "editing an old review after a gift marks it, but saving it unchanged doesn't" {
  play(() => {
    it = club()
    review = reviewed(it.bo, it.silent, 3)
    skip_to("2029-01-01")
    bo = signed_in("Bo")
    _ = declared(bo, it.bolt, "2028-12-25", kind: :gift)
    change_stars(bo, review, 3)
    expect ranking(:switch).has("Silent 4.00 #2 / 3.00 #3")
    change_stars(bo, review, 5)
    expect ranking(:switch).has("Silent 5.00 #1 / none")
  })
}

test "the marks follow a product to its new maker" {
  play(() => {
    it = club()
    details = listing(it.admin, it.red).details
    moving = Edit.of(details, Details { ..details, maker_id: it.bolt })
    _ = it.admin.send(Server.catalog.edit_product(it.red, moving))
    expect ranking().has("Red 4.33 #2 / 4.50 #1")
  })
}
