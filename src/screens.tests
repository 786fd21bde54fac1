// What one person types mustn't spoil a screen for everyone else.
import calls { Edit }
import test_tabs { css, open_tab }
import server/scenarios { TestClient }
import ./actions { as_vendor, declared, joined, listed, reviewed, vendor_for }
import ./catalog { Details }
import ./club { club }
import ./main { play }
import ./moderation
import ./partners
import ./readings { id_of }
import ./requests
import ./state { Name, Note, Reason, ReviewText, Terms }

with scenarios, test_tabs

test "a member's long name leaves room for the rest of the ties" {
  play(() => {
    it = club()
    _ = declared(joined("wide", shown_as: "W".repeat(100)), it.acme, "2027-02-01")
    tab = open_tab("/ties")
    tab.resize(1280, 800)
    expect tab.bounding_boxes(css("th")).all(box => box.x + box.width <= 1280.0)
  })
}

// Uses every text that people can type, each made by `typed` from the most characters that it may
// have. Returns the club's admin, and the address of each screen that shows any of them.
fn club_that_types(typed: fn(Int) -> Text) -> (TestClient, List<Text>) {
  (it, member) = (club(), joined("typist", shown_as: typed(100)))
  name = Name.of(typed(60)) else never
  (note, reason) = (Note.of(typed(300)) else never, Reason.of(typed(300)) else never)
  maker_id = it.admin.send(Server.catalog.add_maker("Cog"))
  _ = it.admin.send(Server.catalog.rename_maker(maker_id, Edit.of("Cog", name)))
  details = Details { name: "Gear", maker_id, summary: note }
  product = it.admin.send(Server.catalog.add_product(details))
  _ = it.admin.send(Server.catalog.edit_product(product, Edit.of(details, Details {
    ..details,
    name,
  })))

  _ = reviewed(member, product, 5, ReviewText.of(typed(4_000)) else never)
  member.send(Server.requests.ask(declared(member, maker_id, "2027-02-01", note: note), reason))
  it.admin.send(Server.moderation.remove_tie(declared(member, maker_id, "2027-02-02"), reason))

  // The maker is also a partner in another's product, which has as long a name.
  sold = listed(it.admin, it.acme, name)
  terms = Terms { ..vendor_for("2026-11-30", "2027-11-30"), role: :designer }
  it.admin.send(Server.partners.add(sold, maker_id, as_vendor))
  _ = it.admin.send(Server.partners.change(sold, maker_id, Edit.of(as_vendor, terms), reason))
  _ = reviewed(member, sold, 5)

  own = [
    "/products/{sold}",
    "/makers/{maker_id}",
    "/products/{product}",
    "/members/{id_of(member)}",
  ]
  (it.admin, own + ["/", "/makers", "/ties", "/log", "/catalog", "/people"])
}

test "every screen fits the window, however long what's typed" {
  set_time_limit(2m)
  play(() => {
    (admin, addresses) = club_that_types(limit => "W".repeat(limit))
    tab = admin.open_tab("/")
    var too_wide = List<Text>()
    for width in [1280, 390] {
      tab.resize(width, 800)
      for address in addresses {
        tab.visit(address)
        if tab.overflows_horizontally(css("html"))
            or tab.bounding_boxes(css("main :is(h1, td, a)"))
              .any(box => box.x + box.width > F64(width)) {
          too_wide.push("{address} at {width}")
        }
      }
    }

    expect too_wide == []
  })
}

// U+202E is invisible, and has a browser draw the rest of the paragraph backward.
test "a member's name can't turn the log's words backward" {
  play(() => {
    (it, eve) = (club(), joined("eve", shown_as: "Eve\u{202e}"))
    it.admin.send(Server.moderation.remove_tie(declared(eve, it.acme, "2027-02-01"), "A slip."))
    expect open_tab("/log").texts(css("main li p")) == ["Admin removed Eve's tie to Acme"]
  })
}

// These hold to the end of the paragraph. The marks that only affect their neighbors are left out.
const direction_codes = "\u{202a}\u{202b}\u{202c}\u{202d}\u{202e}\u{2066}\u{2067}\u{2068}\u{2069}"

// Names and notes are the texts that the screens put in the middle of a sentence.
test "no name or note brings a change of direction to any screen" {
  play(() => {
    it = club()
    typed = Name.of("Eve{direction_codes}דנה") else never
    eve = joined("eve", shown_as: typed)
    _ = reviewed(eve, it.red, 5)
    eve.send(
      Server.requests.ask(declared(eve, it.acme, "2027-02-01", note: Note(typed)), "A slip.")
    )
    it.admin.send(Server.moderation.remove_tie(declared(eve, it.acme, "2027-02-02"), "A slip."))

    tab = it.admin.open_tab("/")
    own: List<Text> = ["/makers/{it.acme}", "/products/{it.red}", "/members/{id_of(eve)}"]
    for address in own + ["/ties", "/log", "/people"] {
      tab.visit(address)
      expect tab.screen().contains("Eveדנה")
      for code in direction_codes.chars { expect not tab.screen().contains("{code}") }
    }

    for code in direction_codes.chars {
      name = Name.of("Cog{code}") else never
      expect it.admin.send(Server.catalog.add_maker(name)) fails e and e.kind is :invalid
      expect listed(it.admin, it.acme, name) fails e and e.kind is :invalid
    }
  })
}
