import test_tabs { css, open_tab }
import server/scenarios
import ./actions { as_vendor, change_stars, declared, hired, signed_in, skip_to, vendor_for }
import ./club { club, club_with_vendor }
import ./main { play }
import ./partners
import ./readings { id_of, review_of, table_rows }

with scenarios, test_tabs

test "a visitor follows a review to its author's ties and reviews" {
  play(() => {
    it = club()
    tab = open_tab("/products/{it.blue}")
    tab.click("Cy")
    expect tab.is_visible("3 reviews, 2 marked · 1 tie")
    expect table_rows(tab) == [
      "Bolt | Paid work | Jun 1, 2025 to Mar 1, 2026 | Jun 1, 2024 to Mar 1, 2027 | Mar 1, 2027",
    ]
    expect tab.texts(css(".review h3")) == ["Blue", "Silent", "Red"]
    expect tab.texts(css(".review.marked h3")) == ["Blue", "Silent"]
  })
}

test "only a member's own screen offers to declare a tie" {
  play(() => {
    it = club()
    address = "/members/{id_of(it.admin)}"
    expect it.admin.open_tab(address).is_visible("Declare a tie")
    tab = it.ann.open_tab(address)
    expect tab.is_visible("Admin has no ties on record.") and not tab.is_visible("Declare a tie")
    expect open_tab("/members/nobody").is_visible("There's no such member.")
  })
}

// The timeline runs from 2026-01-01 to 2028-12-31, which is 1,095 days.
test "the timeline puts each tie, its reach and its reviews at their dates" {
  play(() => {
    it = club()
    _ = declared(it.ann, it.bolt, "2020-01-01")
    tab = open_tab("/members/{id_of(it.ann)}")
    expect tab.texts(css(".years span")) == ["2026", "2027", "2028"]
    expect tab.texts(css(".timeline strong")) == ["Acme"]

    // The sample came on day 379, and reaches from day 14 to day 744. The reviews are on day 424.
    expect tab.attribute(css(".lane .tied"), "style") == "left: 34.5%; right: 65.5%;"
    expect tab.attribute(css(".lane .reach"), "style") == "left: 1.25%; right: 32%;"
    expect tab.attribute("Red, reviewed Mar 1, 2027", "style") == "left: 38.75%;"
    expect tab.attribute(css(".lane .today"), "style") == "left: 38.75%;"
    expect tab.count(css(".lane .dot")) == 2 and tab.count(css(".lane .dot.marked")) == 2

    // Bo's gift reaches to the day before his reviews, and back past the timeline's start.
    tab.visit("/members/{id_of(it.bo)}")
    expect tab.attribute(css(".lane .reach"), "style") == "left: 0%; right: 61.25%;"
    expect tab.count(css(".lane .dot")) == 2 and tab.count(css(".lane .dot.marked")) == 0
  })
}

test "a review that's edited twice has both days on its card, and a dot for each" {
  play(() => {
    it = club()
    for (date, stars) in [("2027-03-09", 2), ("2027-04-02", 3)] {
      skip_to(date)
      change_stars(signed_in("Bo"), review_of(it.red, by: "Bo").content, stars)
    }

    tab = open_tab("/products/{it.red}")
    expect tab.texts(css(".review small"))[1] == "Mar 1, 2027 · edited Mar 9, 2027 and Apr 2, 2027"
    expect tab.texts(css("dd.figure")) == ["4.00", "3.50"]
    tab.click("Bo")
    expect tab.count(css(".lane .dot")) == 4 and tab.count(css(".lane .dot.marked")) == 0
    for label in ["Red, edited Mar 9, 2027", "Red, edited Apr 2, 2027"] {
      expect tab.count(css(".lane .dot[aria-label='{label}']")) == 1
    }
  })
}

test "a tie that's still going runs to the end of the timeline" {
  play(() => {
    it = club()
    _ = hired(it.admin, it.bolt, "2027-01-15")
    tab = open_tab("/members/{id_of(it.admin)}")
    expect tab.attribute(css(".lane .tied"), "style") == "left: 34.5%; right: 0%;"
    expect tab.attribute(css(".lane .tied"), "data-tip") == "Paid work, Jan 15, 2027, still going"
    expect tab.attribute(css(".lane .reach"), "style") == "left: 1.25%; right: 0%;"
  })
}

test "a partner's row of the timeline has the reviews of the products that it's a partner in" {
  play(() => {
    (it, dock) = club_with_vendor()
    tab = open_tab("/members/{id_of(it.bo)}")
    expect tab.texts(css(".timeline strong")) == ["Dock", "Acme"]
    (on_dock, on_acme) = (".timeline > :nth-child(3) .dot", ".timeline > :nth-child(5) .dot")
    expect tab.count(css(on_dock)) == 1 and tab.count(css(on_acme)) == 2
    expect tab.attribute(css("{on_dock}.marked"), "aria-label")
      == "Blue, reviewed Mar 1, 2027 · Vendor, with no dates"

    // Red is then on both rows. Dock sold it too long ago to mark it, and Bo has no tie to Bolt.
    it.admin.send(Server.partners.add(it.red, dock, vendor_for(last: "2020-01-01")))
    it.admin.send(Server.partners.add(it.caps, it.bolt, as_vendor))
    tab.reload()
    expect tab.count(css(on_dock)) == 2 and tab.count(css(on_acme)) == 2
    expect tab.attribute(css("{on_dock}:not(.marked)"), "aria-label")
      == "Red, reviewed Mar 1, 2027 · Vendor, until Jan 1, 2020"
  })
}
