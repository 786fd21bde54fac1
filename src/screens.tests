// What one person types mustn't spoil a screen for everyone else.
import test_tabs { css, open_tab }
import server/scenarios { TestClient }
import ./account { joined }
import ./catalog { Details }
import ./club { club, id_of }
import ./main { play }
import ./reviews { reviewed }
import ./state { Name, Note, Reason, ReviewText }
import ./ties { declared }
import ./moderation
import ./requests

with scenarios, test_tabs

test "a member's long name leaves room for the rest of the ties" {
  play(() => {
    it = club()
    _ = declared(joined("wide", shown_as: "W".repeat(100)), it.acme, "2027-02-01")
    tab = open_tab("/ties")
    tab.resize(1280, 800)
    expect tab.bounding_boxes(css("th")).all(box => box.x + box.width <= 1280.0)
  })
}

// Uses every text that people can type, each made by `typed` from the most characters that it may
// have. Returns the club's admin, and the address of each screen that shows any of them.
fn club_that_types(typed: fn(Int) -> Text) -> (TestClient, List<Text>) {
  (it, member) = (club(), joined("typist", shown_as: typed(100)))
  name = Name.of(typed(60)) else never
  (note, reason) = (Note.of(typed(300)) else never, Reason.of(typed(300)) else never)
  maker_id = it.admin.send(Server.catalog.add_maker(name))
  product = it.admin.send(Server.catalog.add_product(Details { name, maker_id, summary: note }))
  _ = reviewed(member, product, 5, ReviewText.of(typed(4_000)) else never)
  member.send(Server.requests.ask(declared(member, maker_id, "2027-02-01", note: note), reason))
  it.admin.send(Server.moderation.remove_tie(declared(member, maker_id, "2027-02-02"), reason))

  own = ["/makers/{maker_id}", "/products/{product}", "/members/{id_of(member)}"]
  (it.admin, own + ["/", "/makers", "/ties", "/log", "/catalog", "/people"])
}

test "every screen fits the window, however long what's typed" {
  set_time_limit(2m)
  play(() => {
    (admin, addresses) = club_that_types(limit => "W".repeat(limit))
    tab = admin.open_tab("/")
    var too_wide = List<Text>()
    for width in [1280, 390] {
      tab.resize(width, 800)
      for address in addresses {
        tab.visit(address)
        if tab.overflows_horizontally(css("html"))
            or tab.bounding_boxes(css("main :is(h1, td, a)"))
              .any(box => box.x + box.width > F64(width)) {
          too_wide.push("{address} at {width}")
        }
      }
    }

    expect too_wide == []
  })
}

// U+202E is invisible, and has a browser draw the rest of the paragraph backward.
test "a member's name can't turn the log's words backward" {
  play(() => {
    (it, eve) = (club(), joined("eve", shown_as: "Eve\u{202e}"))
    it.admin.send(Server.moderation.remove_tie(declared(eve, it.acme, "2027-02-01"), "A slip."))
    expect open_tab("/log").texts(css("main li p")) == ["Admin removed Eve's tie to Acme"]
  })
}
