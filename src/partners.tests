import test_tabs { BrowserTab, css, open_tab }
import server/scenarios { anonymous, kill, start }
import ../share/period { Period }
import ./actions {
  as_vendor, change_stars, declared, hired, reviewed, signed_in, skip_to, vendor_for,
}
import ./catalog { Details }
import ./club { club, club_with_dock, club_with_vendor }
import ./main { day, play }
import ./products
import ./readings {
  figures, listing, log_size, marked, partner_log, partners_of, ranking, review_of, seen_review,
}
import ./reviews { Warning }
import ./state { Name }
import ./ties

with scenarios

test "only a moderator adds, changes or removes a partner" {
  play(() => {
    (it, dock) = club_with_vendor()
    seen = Seen.of(partners_of(it.blue)[0])
    changing =
      Server.partners.change(it.blue, dock, Edit.of(as_vendor, vendor_for("2027-01-01")), "Why.")
    for (client, kind) in [
      (it.ann, calls.CallErrorKind.forbidden),
      (anonymous(), calls.CallErrorKind.signed_out),
    ] {
      expect client.send(Server.partners.add(it.red, dock, as_vendor)) fails e and e.kind == kind
      expect client.send(changing) fails e and e.kind == kind
      expect client.send(Server.partners.remove(seen, "Why.")) fails e and e.kind == kind
    }

    expect partners_of(it.blue) == [seen.value] and partners_of(it.red).is_empty()
    expect partner_log() == [
      ChangedPartner {
        product: "Blue",
        maker: "Bolt",
        partner_id: dock,
        partner: "Dock",
        from: none,
        to: as_vendor,
        reason: none,
      },
    ]
  })
}

test "a company is a product's partner once at most, and never its maker too" {
  play(() => {
    (it, dock) = club_with_vendor()
    expect it.admin.send(Server.partners.add(it.blue, dock, Terms { role: :designer })) fails e
      and e.message == "Dock is already a partner in Blue."
    expect it.admin.send(Server.partners.add(it.blue, it.bolt, as_vendor)) fails e
      and e.message == "Bolt makes Blue, so it can't be its partner too."
    details = listing(it.admin, it.blue).details
    moving = Edit.of(details, Details { ..details, name: "Navy", maker_id: dock })
    expect it.admin.send(Server.catalog.edit_product(it.blue, moving)) fails e
      and e.message == "Dock is a partner in this product, so it can't be its maker too."
    expect it.admin.send(Server.partners.add(it.blue, "nobody", as_vendor)) fails e
      and e.kind is :not_found
    expect it.admin.send(Server.partners.add("nothing", dock, as_vendor)) fails e
      and e.kind is :not_found
    expect log_size() == 1 and partners_of(it.blue).map(partner => partner.terms) == [as_vendor]
  })
}

test "a product keeps its partners when it's renamed or changes its maker" {
  play(() => {
    (it, _) = club_with_vendor()
    (details, before) = (listing(it.admin, it.blue).details, partners_of(it.blue))
    moving = Edit.of(details, Details { ..details, name: "Navy", maker_id: it.acme })
    _ = it.admin.send(Server.catalog.edit_product(it.blue, moving))
    expect partners_of(it.blue) == before and partner_log().map(entry => entry.product) == ["Blue"]
  })
}

test "a partner can't be removed from the makers until its product has gone" {
  play(() => {
    it = club()
    etch = it.admin.send(Server.catalog.add_maker("Etch"))
    unseen = listing(it.admin, it.unseen)
    it.admin.send(Server.partners.add(unseen.id, etch, Terms { role: :designer }))
    removing = Server.catalog.remove_maker(Seen.of(Named { id: etch, name: "Etch" }))
    expect it.admin.send(removing) fails e
      and e.message == "Etch is a partner in a product, so it can't be removed."
    it.admin.send(Server.catalog.remove_product(Seen.of(unseen)))
    it.admin.send(removing)
    expect log_size() == 1
      and partner_log().map(entry => (entry.product, entry.partner)) == [("Unseen", "Etch")]
  })
}

test "a product takes a 20th partner, and refuses a 21st" {
  play(() => {
    (it, dock) = club_with_vendor()
    shops = List.filled_by(
      20,
      i => it.admin.send(Server.catalog.add_maker(Name.of("shop {99 - i}") else never)),
    )
    for shop in shops[..19] { it.admin.send(Server.partners.add(it.blue, shop, as_vendor)) }
    adding = Server.partners.add(it.blue, shops[19], as_vendor)
    expect it.admin.send(adding) fails e and e.message == "Blue already has 20 partners."
    expect log_size() == 20
    expect partners_of(it.blue).map(partner => partner.company.name)[..3]
      == ["Dock", "shop 81", "shop 82"]

    // A full list can still be changed, and a removal makes room.
    _ = it.admin.send(
      Server.partners.change(it.blue, dock, Edit.of(as_vendor, Terms { role: :factory }), "Why.")
    )
    it.admin.send(Server.partners.remove(Seen.of(partners_of(it.blue)[0]), "Why."))
    it.admin.send(adding)
  })
}

test "a partner's days are from 1970 to a year from today" {
  play(() => {
    (it, dock) = club_with_vendor()
    for (terms, field, message) in [
      (vendor_for(first: "2028-03-02"), "first", "That's over a year from now."),
      (vendor_for(last: "2028-03-02"), "last", "That's over a year from now."),
      (vendor_for(first: "1969-12-31"), "first", "Check the year."),
      (vendor_for(last: "1969-12-31"), "last", "Check the year."),
    ] {
      expect it.admin.send(Server.partners.add(it.red, dock, terms)) fails e
        and e.field == field
        and e.message == message
      expect it.admin.send(
        Server.partners.change(it.blue, dock, Edit.of(as_vendor, terms), "Why.")
      ) fails e
        and e.field == field
        and e.message == message
    }

    it.admin.send(Server.partners.add(it.red, dock, vendor_for("1970-01-01", "2028-03-01")))
    it.admin.send(Server.partners.add(it.caps, dock, vendor_for("2028-03-01", "2028-03-01")))
    expect log_size() == 3
  })
}

test "on February 29, a partner's days can run to the next February 28" {
  play(() => {
    (it, dock) = club_with_dock()
    skip_to("2028-02-29")
    admin = signed_in("admin")
    for terms in [vendor_for(first: "2029-03-01"), vendor_for(last: "2029-03-01")] {
      expect admin.send(Server.partners.add(it.red, dock, terms)) fails e
        and e.message == "That's over a year from now."
    }

    admin.send(Server.partners.add(it.red, dock, vendor_for(first: "2029-02-28")))
    admin.send(Server.partners.add(it.caps, dock, vendor_for(last: "2029-02-28")))
  })
}

// A page can't send either of these, since they don't fit their types.
test "a last day before the first is refused, and so is a removal with no reason" {
  play(() => {
    (it, dock) = club_with_vendor()
    admin = it.admin.with_header("idempotency-key", "raw")
    terms = `{"role": "vendor", "first": "2027-01-02", "last": "2027-01-01"}`
    added = admin.post(
      "/_calls/partners/add",
      "\{\"product_id\": \"{it.red}\", \"partner_id\": \"{dock}\", \"terms\": {terms}}",
    )
    expect added.status() == 400 and added.body.contains("The last day can't be before the first.")

    company = "\{\"id\": \"{dock}\", \"name\": \"Dock\"}"
    seen =
      "\{\"product_id\": \"{it.blue}\", \"company\": {company}, \"terms\": \{\"role\": \"vendor\"}}"
    removed = admin.post("/_calls/partners/remove", "\{\"seen\": {seen}, \"reason\": \" \"}")
    expect removed.status() == 400 and removed.body.contains("Give a reason")
    expect log_size() == 1
  })
}

test "a change needs a reason, and saving a partner as it was logs nothing" {
  play(() => {
    (it, dock) = club_with_vendor()
    as_factory = Terms { role: :factory }
    expect it.admin.send(
      Server.partners.change(it.blue, dock, Edit.of(as_vendor, as_factory), none)
    ) fails e and e.field == "reason"
    reason: Reason? = each(none, some("Why."))
    _ = it.admin.send(Server.partners.change(it.blue, dock, Edit.of(as_vendor, as_vendor), reason))
    expect log_size() == 1 and partners_of(it.blue)[0].terms == as_vendor
  })
}

test "a partner isn't changed or removed from a screen that's out of date" {
  play(() => {
    (it, dock) = club_with_vendor()
    removing = Server.partners.remove(Seen.of(partners_of(it.blue)[0]), "Why.")
    changing =
      Server.partners.change(it.blue, dock, Edit.of(as_vendor, Terms { role: :designer }), "Why.")
    _ = it.admin.send(
      Server.partners.change(it.blue, dock, Edit.of(as_vendor, Terms { role: :factory }), "Why.")
    )
    expect it.admin.send(changing) fails e and e.code == "changed_elsewhere"
    expect it.admin.send(removing) fails e and e.code == "changed_elsewhere"

    it.admin.send(Server.partners.remove(Seen.of(partners_of(it.blue)[0]), "Why."))
    expect it.admin.send(changing) fails e and e.message == "That partner has been removed."
    expect it.admin.send(removing) fails e and e.message == "That partner has been removed."
    expect log_size() == 3
  })
}

// ## Marks

fn on(date: Str) -> Period { Period { first: day(date), last: day(date) } }

test "a sample from a product's vendor marks that product's review, and no other" {
  play(() => {
    (it, dock) = club_with_dock()
    _ = reviewed(it.bo, it.silent, 5)
    expect ranking().has("Blue 3.67 #4 / 4.50 #2")
    it.admin.send(Server.partners.add(it.blue, dock, as_vendor))
    expect marked(it.blue) == ["Cy", "Bo"] and marked(it.silent) == ["Cy"]
    expect ranking().has("Blue 3.67 #4 / 4.00 #2")
  })
}

test "a tie doesn't spread through a partner's own partners" {
  play(() => {
    (it, _) = club_with_vendor()
    it.admin.send(Server.partners.add(it.red, it.bolt, Terms { role: :factory }))
    expect marked(it.red) == ["Cy", "Ann"]
  })
}

test "a tie to a product's factory marks it, and a review that two ties mark counts once" {
  play(() => {
    (it, _) = club_with_dock()
    it.admin.send(Server.partners.add(it.red, it.bolt, Terms { role: :factory }))
    expect marked(it.red) == ["Cy", "Ann"] and ranking().has("Red 4.33 #2 / 4.00 #2")

    expect it.cy.send(Server.reviews.warning(it.caps)) is none
    _ = reviewed(it.cy, it.caps, 3)
    expect marked(it.caps) == ["Ann"]

    expect it.ann.send(Server.ties.preview(it.bolt, on("2027-02-10"))) == ["Red", "Blue"]
    _ = declared(it.ann, it.bolt, "2027-02-10", kind: :gift)
    red = anonymous().send(Server.products.page(it.red)).standing
    blue = anonymous().send(Server.products.page(it.blue)).standing
    expect (red.all.count, red.independent.count) == (3, 1)
    expect blue.independent.count == 1 and blue.independent.rating == 5.00
  })
}

test "a partner's dates decide whether it reaches a review" {
  play(() => {
    (it, dock) = club_with_dock()
    (early, later) = (vendor_for(last: "2026-02-28"), vendor_for(last: "2026-03-01"))
    it.admin.send(Server.partners.add(it.blue, dock, early))
    expect ranking().has("Blue 3.67 #4 / 4.50 #1")

    _ = it.admin.send(Server.partners.change(it.blue, dock, Edit.of(early, later), "A day out"))
    _ = it.admin.send(Server.partners.change(it.blue, dock, Edit.of(later, later), "Again"))
    expect marked(it.blue) == ["Cy", "Bo"]
    expect partner_log().map(entry => (entry.from, entry.to))
      == [(some(early), some(later)), (none, some(early))]

    promised = vendor_for(first: "2028-03-01")
    _ = it.admin.send(Server.partners.change(it.blue, dock, Edit.of(later, promised), "Next year"))
    expect marked(it.blue) == ["Cy", "Bo"]
  })
}

test "a review with one day in the tie's reach and another in the partner's stays independent" {
  play(() => {
    (it, dock) = club_with_dock()
    skip_to("2028-07-01")
    (admin, bo) = (signed_in("admin"), signed_in("Bo"))
    admin.send(Server.partners.add(it.blue, dock, vendor_for(first: "2029-06-01")))
    expect bo.send(Server.reviews.warning(it.blue)) is none
    change_stars(bo, review_of(it.blue, by: "Bo").content, 3)
    blue = anonymous().send(Server.products.page(it.blue)).standing.independent
    expect blue.count == 2 and blue.rating == 3.50 and marked(it.blue) == ["Cy"]

    expect bo.send(Server.ties.preview(dock, on("2027-02-01"))).is_empty()
    expect bo.send(Server.ties.preview(dock, on("2028-07-01"))) == ["Blue"]
    _ = declared(bo, dock, "2028-07-01", kind: :gift)
    after = anonymous().send(Server.products.page(it.blue)).standing.independent
    expect after.count == 1 and after.rating == 4.00 and marked(it.blue) == ["Cy", "Bo"]
  })
}

// ## What a mark and a warning say

test "a mark names a vendor as that, and doesn't name the maker" with test_tabs {
  play(() => {
    tab = open_tab("/products/{club_with_vendor().0.blue}")
    expect tab.texts(css(".mark strong")) == [
      "Tied to Bolt, so it's left out of the independent rating",
      "Tied to Dock, so it's left out of the independent rating",
    ]
    expect tab.texts(css(".mark p"))[1] == "Dock (vendor) · Free sample, Feb 1, 2027"
    expect tab.texts(css("dl.all dd")) == ["3.67", "3 reviews", "#4 overall"]
    expect tab.texts(css("dl.independent dd")) == ["4.00", "1 review", "#1 overall"]
  })
}

test "a mark names the first five ties across all companies, a company at a time" with test_tabs {
  play(() => {
    (it, dock) = club_with_dock()
    it.admin.send(Server.partners.add(it.red, it.bolt, Terms { role: :factory }))
    _ = declared(it.ann, it.bolt, "2027-02-10", kind: :gift)
    tab = open_tab("/products/{it.red}")
    expect tab.texts(css(".review:last-child .mark p")) == [
      "Acme (maker) · Free sample, Jan 15, 2027 · “Ninety switches”",
      "Bolt (factory) · Gift, Feb 10, 2027",
    ]

    for (company, date) in [
      (dock, "01-01"),
      (it.bolt, "02-20"),
      (it.acme, "01-02"),
      (dock, "02-28"),
      (it.acme, "03-01"),
    ] {
      _ = declared(it.ann, company, "2027-{date}")
    }

    it.admin.send(Server.partners.add(it.red, dock, Terms { role: :designer }))
    tab.reload()
    expect tab.is_visible(
      "Tied to Acme, Bolt, and Dock, so it's left out of the independent rating"
    )
    expect tab.texts(css(".review:last-child .mark p")) == [
      "Acme (maker) · Free sample, Jan 15, 2027 · “Ninety switches”",
      "Acme (maker) · Free sample, Jan 2, 2027",
      "Bolt (factory) · Free sample, Feb 20, 2027",
      "Bolt (factory) · Gift, Feb 10, 2027",
      "Dock (designer) · Free sample, Jan 1, 2027",
      "And 2 more ties",
    ]
  })
}

test "the review form's warning names the partner, and the tie form says that partners count"
    with test_tabs {
  play(() => {
    (it, _) = club_with_vendor()
    tab = it.bo.open_tab("/products/{it.blue}")
    tab.click("Edit your review")
    expect tab.texts(css("form .mark")) == [
      "You have a tie to Dock (vendor) within a year of today. If you publish this, it will be marked, and left out of the independent rating.",
    ]
    tab.click("Declare a tie")
    expect tab.screen().contains("Vendors, factories and designers count too.")
  })
}

test "the warning names a company whose tie reaches today, before one that only reached an earlier review" {
  play(() => {
    (it, dock) = club_with_vendor()
    it.cy.send(Server.reviews.delete(seen_review(it.blue, by: "Cy")))
    skip_to("2027-03-02")
    expect it.cy.send(Server.reviews.warning(it.blue))
      == Warning { cause: :tie_near_earlier_review, company: "Bolt", role: none }
    _ = declared(it.cy, dock, "2028-03-02")
    expect it.cy.send(Server.reviews.warning(it.blue))
      == Warning { cause: :tie_near_today, company: "Dock", role: :vendor }
  })
}

// ## What a moderator is told first

test "the counts leave out a review that another tie marks anyway" {
  play(() => {
    (it, dock) = club_with_dock()
    _ = (declared(it.cy, dock, "2027-02-01"), declared(it.bo, dock, "2027-02-02"))
    expect it.admin.send(Server.partners.effect(it.blue, dock, as_vendor))
      == Effect { marked: 1, cleared: 0 }
    expect it.admin.send(Server.partners.effect(it.red, dock, as_vendor))
      == Effect { marked: 2, cleared: 0 }
    it.admin.send(Server.partners.add(it.blue, dock, as_vendor))
    expect it.admin.send(Server.partners.effect(it.blue, dock, none))
      == Effect { marked: 0, cleared: 1 }
    expect it.admin.send(Server.partners.effect(it.blue, dock, Terms { role: :factory }))
      == Effect { marked: 0, cleared: 0 }
    expect it.ann.send(Server.partners.effect(it.blue, dock, none)) fails e and e.kind is :forbidden
  })
}

test "one change of dates can mark one review and clear another" {
  play(() => {
    (it, dock) = club_with_dock()
    _ = hired(it.admin, dock, "2027-01-01")
    it.admin.send(Server.partners.add(it.blue, dock, vendor_for(last: "2027-01-01")))
    skip_to("2029-01-01")
    admin = signed_in("admin")
    _ = reviewed(admin, it.blue, 5)
    expect admin.send(Server.partners.effect(it.blue, dock, vendor_for(first: "2029-01-01")))
      == Effect { marked: 1, cleared: 1 }
  })
}

// ## A moderator's forms

fn told(tab: BrowserTab) -> List<Text> { tab.texts(css("dialog .mark strong")) }

test "a moderator is told what a partner marks, and adds it, and a visitor follows its link"
    with test_tabs {
  play(() => {
    (it, dock) = club_with_dock()
    visitor = open_tab("/products/{it.blue}")
    expect not visitor.is_visible("Partners")

    tab = it.admin.open_tab("/catalog")
    tab.click("Blue")
    tab.click("Add a partner")
    expect tab.texts(css("dialog option"))[..3] == ["Choose a company", "Acme", "Dock"]
    tab.type("Company", "Dock")
    tab.type("Role", "Vendor")
    expect told(tab) == ["This newly marks 1 review, and clears 0."] and partner_log().is_empty()
    tab.click("Save partner")
    expect marked(it.blue) == ["Cy", "Bo"]
      and partner_log().size == 1
      and not tab.is_visible(css("dialog"))

    it.admin.send(Server.partners.add(it.blue, it.acme, Terms {
      role: :factory,
      first: day("2020-05-01"),
    }))

    for reader in [visitor, it.ann.open_tab("/products/{it.blue}")] {
      reader.reload()
      expect reader.texts(css(".partners a")) == ["Acme", "Dock"]
      expect reader.texts(css(".partners small"))
        == ["Factory, from May 1, 2020", "Vendor, with no dates"]
      expect reader.count(css(".partners button")) == 0
      reader.click("Dock")
      expect reader.address() == "/makers/{dock}"
    }
  })
}

test "a moderator changes a partner's dates in its form" with test_tabs {
  play(() => {
    (it, dock) = club_with_dock()
    it.admin.send(Server.partners.add(it.blue, dock, vendor_for(last: "2026-02-28")))
    tab = it.admin.open_tab("/products/{it.blue}")
    tab.click("Change Dock")
    tab.click("Save partner")
    expect log_size() == 1 and not tab.is_visible(css("dialog"))

    tab.click("Change Dock")
    tab.type("Last day (optional)", "2026-03-01")
    expect told(tab) == ["This newly marks 1 review, and clears 0."]
    tab.click("Save partner")
    expect tab.is_visible("Give a reason for the change.")
    tab.type("Reason", "A day out")
    tab.click("Save partner")
    expect tab.texts(css(".partners small")) == ["Vendor, until Mar 1, 2026"]

    tab.click("Change Dock")
    tab.type("Reason", "Next year")
    tab.type("First day (optional)", "2028-03-02")
    tab.click("Save partner")
    expect tab.is_visible("The last day can't be before the first.")
    tab.type("Last day (optional)", "")
    tab.click("Save partner")
    expect tab.is_visible("That's over a year from now.")
    tab.type("First day (optional)", "2028-03-01")
    expect told(tab) == ["This newly marks 0 reviews, and clears 0."]
    tab.click("Save partner")
    expect tab.texts(css(".partners small")) == ["Vendor, from Mar 1, 2028"]
    expect partner_log().map(entry => entry.reason else "") == ["Next year", "A day out", ""]
  })
}

test "a partner can't be saved until the moderator has its counts" with test_tabs {
  play(() => {
    (it, _) = club_with_vendor()
    tab = it.admin.open_tab("/products/{it.blue}")
    tab.set_network(:offline)
    tab.click("Remove Dock")
    expect tab.is_disabled("Remove partner") and told(tab).is_empty()
    tab.set_network(:ok)
    expect scenarios.becomes_true(30s, () => not tab.is_disabled("Remove partner"))
    expect told(tab) == ["This newly marks 0 reviews, and clears 1."]
  })
}

test "writing again doesn't escape a partner's mark, and removing the partner clears it"
    with test_tabs {
  play(() => {
    (it, dock) = club_with_vendor()
    skip_to("2028-02-02")
    (admin, bo) = (signed_in("admin"), signed_in("Bo"))
    bo.send(Server.reviews.delete(seen_review(it.blue, by: "Bo")))
    expect admin.send(Server.partners.effect(it.blue, dock, none))
      == Effect { marked: 0, cleared: 0 }

    form = bo.open_tab("/products/{it.blue}")
    form.click("Write a review")
    expect form.texts(css("form .mark"))[0]
      .starts_with("You have a tie to Dock (vendor) within a year of your earlier review of Blue.")
    _ = reviewed(bo, it.blue, 5)
    expect marked(it.blue) == ["Cy", "Bo"]

    tab = admin.open_tab("/products/{it.blue}")
    tab.click("Remove Dock")
    expect told(tab) == ["This newly marks 0 reviews, and clears 1."]
    tab.click("Remove partner")
    expect partners_of(it.blue).size == 1
    tab.type("Reason", "Wrong product")
    tab.click("Remove partner")
    expect figures(tab)[2..] == ["4.50", "2 reviews"]
    expect not tab.is_visible(css("dialog"))

    kill()
    start([])
    expect partner_log().map(entry => (entry.from, entry.to, entry.reason else ""))
      == [(some(as_vendor), none, "Wrong product"), (none, some(as_vendor), "")]
  })
}

// ## The log

test "the log shows a partner's role and dates, before and after" with test_tabs {
  play(() => {
    (it, dock) = club_with_dock()
    (first, second) = (
      vendor_for(last: "2026-02-28"),
      Terms { ..vendor_for("2025-01-01", "2026-03-01"), role: :factory },
    )
    it.admin.send(Server.partners.add(it.blue, dock, first))
    _ = it.admin.send(Server.partners.change(it.blue, dock, Edit.of(first, second), "A slip"))
    it.admin.send(Server.partners.remove(Seen.of(partners_of(it.blue)[0]), "Wrong product"))
    tab = open_tab("/log")
    expect tab.texts(css("main li p")) == [
      "Admin removed Dock as a partner in Bolt's Blue",
      "Admin changed Dock as a partner in Bolt's Blue",
      "Admin added Dock as a partner in Bolt's Blue",
    ]
    expect tab.texts(css("main li small")) == [
      "Factory, Jan 1, 2025 to Mar 1, 2026 · “Wrong product”",
      "Vendor, until Feb 28, 2026 → Factory, Jan 1, 2025 to Mar 1, 2026 · “A slip”",
      "Vendor, until Feb 28, 2026",
    ]
    expect tab.texts(css("main li > .muted")) == ["Mar 1, 2027", "Mar 1, 2027", "Mar 1, 2027"]
  })
}
