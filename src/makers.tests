import test_tabs { css, open_tab }
import server/scenarios
import ./club { club, table_rows }
import ./main { day, play }
import ./partners { club_with_vendor }
import ./state { Terms }
import ./ties { declared }

with scenarios, test_tabs

test "a visitor is told that a new club has no makers" {
  play(() => {
    expect open_tab("/makers").is_visible("No makers have been listed yet.")
  })
}

test "each maker's marked and independent reviews are averaged apart" {
  play(() => {
    it = club()
    _ = declared(it.ann, it.acme, "2027-02-02")  // She's still one member.
    expect table_rows(open_tab("/makers"))
      == ["Acme | 2 | 0 | 2 | 2 of 5 | 5.00 | 3.67", "Bolt | 3 | 0 | 1 | 2 of 4 | 3.50 | 4.50"]
  })
}

test "a maker's screen has just its own products and ties" {
  play(() => {
    tab = open_tab("/makers/{club().acme}")
    expect tab.texts(css(".stats dd")) == ["2", "2 of 5", "5.00", "3.67"]
    expect table_rows(tab, within: "table[aria-label=Products]") == [
      "Red | 1 of 3 | 4.33 #2 | 4.00 #2 | −0.33 | Same",
      "Caps | 1 of 2 | 4.00 #3 | 3.00 #3 | −1.00 | Same",
    ]
    expect tab.texts(css("table[aria-label=Ties] a")) == ["Ann", "Bo"]
    expect not tab.is_visible("Partner in")
  })
}

test "a review that a vendor's tie marks is in its maker's figures, and not in the vendor's" {
  play(() => {
    (_, dock) = club_with_vendor()
    tab = open_tab("/makers")
    expect table_rows(tab) == [
      "Acme | 2 | 0 | 2 | 2 of 5 | 5.00 | 3.67",
      "Bolt | 3 | 0 | 1 | 3 of 4 | 4.00 | 4.00",
      "Dock | 0 | 1 | 1 | 0 of 0 | – | –",
    ]

    tab.visit("/makers/{dock}")
    expect tab.texts(css(".stats dd")) == ["1", "0 of 0", "–", "–"]
    expect table_rows(tab, within: "table[aria-label='Partner in']")
      == ["Blue | Bolt | Vendor | 1 of 3 | 3.67 #4 | 4.00 #1"]
  })
}

test "a partner's screen counts each review that its ties mark once, even if the maker's do too" {
  play(() => {
    (it, _) = club_with_vendor()
    it.admin.send(Server.partners.add(it.red, it.bolt, Terms { role: :factory }))
    it.admin.send(Server.partners.add(it.caps, it.bolt, Terms {
      role: :designer,
      last: day("2020-01-01"),
    }))

    _ = (declared(it.ann, it.bolt, "2027-02-10"), declared(it.ann, it.bolt, "2027-02-11"))
    tab = open_tab("/makers/{it.bolt}")
    expect table_rows(tab, within: "table[aria-label='Partner in']") == [
      "Red | Acme | Factory | 2 of 3 | 4.33 #2 | 4.00 #1",
      "Caps | Acme | Designer | 0 of 2 | 4.00 #3 | 3.00 #2",
    ]
    expect tab.texts(css("table[aria-label=Products] a")) == ["Silent", "Blue", "Unseen"]
  })
}
