import test_tabs { css, open_tab }
import server/scenarios
import ./actions { as_vendor, declared, hired, reviewed }
import ./catalog
import ./club { club, club_with_vendor }
import ./main { day, play }
import ./partners
import ./readings { table_rows }
import ./state { Terms }
import ./ties

with scenarios, test_tabs

test "a visitor is told that a new club has no makers" {
  play(() => {
    expect open_tab("/makers").is_visible("No makers have been listed yet.")
  })
}

test "each maker's marked and independent reviews are averaged apart" {
  play(() => {
    it = club()
    _ = declared(it.ann, it.acme, "2027-02-02")  // She's still one member.
    expect table_rows(open_tab("/makers"))
      == ["Acme | 2 | 0 | 2 | 2 of 5 | 5.00 | 3.67", "Bolt | 3 | 0 | 1 | 2 of 4 | 3.50 | 4.50"]
  })
}

test "a maker's screen has just its own products and ties" {
  play(() => {
    tab = open_tab("/makers/{club().acme}")
    expect tab.texts(css(".stats dd")) == ["2", "2 of 5", "5.00", "3.67"]
    expect table_rows(tab, within: "table[aria-label=Products]") == [
      "Red | 1 of 3 | 4.33 #2 | 4.00 #2 | −0.33 | Same",
      "Caps | 1 of 2 | 4.00 #3 | 3.00 #3 | −1.00 | Same",
    ]
    expect tab.texts(css("table[aria-label=Ties] a")) == ["Ann", "Bo"]
    expect not tab.is_visible("Partner in")
  })
}

test "a review that a vendor's tie marks is in its maker's figures, and not in the vendor's" {
  play(() => {
    (_, dock) = club_with_vendor()
    tab = open_tab("/makers")
    expect table_rows(tab) == [
      "Acme | 2 | 0 | 2 | 2 of 5 | 5.00 | 3.67",
      "Bolt | 3 | 0 | 1 | 3 of 4 | 4.00 | 4.00",
      "Dock | 0 | 1 | 1 | 0 of 0 | – | –",
    ]

    tab.visit("/makers/{dock}")
    expect tab.texts(css(".stats dd")) == ["1"]
    expect table_rows(tab, within: "table[aria-label='Partner in']")
      == ["Blue | Bolt | Vendor | 1 of 3 | 3.67 #4 | 4.00 #1"]
  })
}

test "a partner's screen counts each review that its ties mark once, even if the maker's do too" {
  play(() => {
    (it, _) = club_with_vendor()
    it.admin.send(Server.partners.add(it.red, it.bolt, Terms { role: :factory }))
    it.admin.send(Server.partners.add(it.caps, it.bolt, Terms {
      role: :designer,
      last: day("2020-01-01"),
    }))

    _ = (declared(it.ann, it.bolt, "2027-02-10"), declared(it.ann, it.bolt, "2027-02-11"))
    tab = open_tab("/makers/{it.bolt}")
    expect table_rows(tab, within: "table[aria-label='Partner in']") == [
      "Red | Acme | Factory | 2 of 3 | 4.33 #2 | 4.00 #1",
      "Caps | Acme | Designer | 0 of 2 | 4.00 #3 | 3.00 #2",
    ]
    expect tab.texts(css("table[aria-label=Products] a")) == ["Silent", "Blue", "Unseen"]
    expect tab.texts(css("main h2")) == ["Products", "Partner in", "Members' ties"]
    expect tab.count(css(".stats dd")) == 4 and tab.screen().contains("The figures above")
  })
}

test "a product's row and its screen follow it from no reviews to a marked one" {
  play(() => {
    it = club()
    (tab, partner_in) = (open_tab("/"), "table[aria-label='Partner in']")
    it.admin.send(Server.partners.add(it.unseen, it.acme, as_vendor))
    tab.visit("/makers/{it.acme}")
    expect table_rows(tab, within: partner_in) == ["Unseen | Bolt | Vendor | No reviews | – | –"]
    tab.click("Unseen")
    expect tab.is_visible("Nobody has reviewed Unseen yet.")

    _ = reviewed(it.bo, it.unseen, 4)
    tab.reload()
    expect tab.is_visible("None of its reviews is marked, so the two ratings are the same.")
    tab.click("Marked (0)")
    expect tab.is_visible("None of these reviews is marked.")

    _ = reviewed(it.ann, it.unseen, 4)
    tab.reload()
    expect tab.is_visible("Without 1 marked review, its rating is the same.")
    tab.visit("/makers/{it.acme}")
    expect table_rows(tab, within: partner_in)
      == ["Unseen | Bolt | Vendor | 1 of 2 | 4.00 #3 | 4.00 #2"]
  })
}

test "a company that's only a partner begins with those products, which a phone shows at once" {
  play(() => {
    it = club()
    _ = hired(it.bo, it.bolt, "2025-01-01")
    dock = it.admin.send(Server.catalog.add_maker("Dock"))
    it.admin.send(Server.partners.add(it.caps, dock, as_vendor))
    it.cy.send(Server.ties.end(hired(it.cy, dock, "2024-01-01"), day("2027-01-31")))
    _ = reviewed(it.cy, it.caps, 4)

    // A member's screen also has a button above them.
    tab = if each(true, false) {
      it.cy.open_tab("/makers/{dock}")
    } else {
      open_tab("/makers/{dock}")
    }

    expect tab.texts(css("main :is(h2, dt, dd)"))
      == ["Partner in", "Members' ties", "Members with ties", "1"]
    expect tab.count(css("table")) == 2 and not tab.screen().contains("The figures above")
    expect table_rows(tab, within: "table[aria-label='Partner in']")
      == ["Caps | Acme | Vendor | 1 of 3 | 4.00 #3 | 3.00 #3"]

    // On a phone, the links to other screens lie over the foot of the window.
    tab.resize(390, 800)
    row = tab.bounding_box(css("table[aria-label='Partner in'] tbody tr"))
    expect row.y + row.height <= tab.bounding_box(css(".shell > header nav")).y <= 800.0
  })
}

test "a company that's no partner has all of a maker's figures, even if it makes nothing" {
  play(() => {
    (it, _) = club_with_vendor()
    cog = it.admin.send(Server.catalog.add_maker("Cog"))
    (id, figures) = if each(true, false) {
      (it.acme, "2 | 2 of 5 | 5.00 | 3.67")
    } else {
      (cog, "0 | 0 of 0 | – | –")
    }

    tab = open_tab("/makers/{id}")
    expect tab.texts(css("main :is(h2, dd)")).join(" | ") == "{figures} | Products | Members' ties"
  })
}
