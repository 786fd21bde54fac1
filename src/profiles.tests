import test_tabs { css, open_tab }
import server/scenarios
import ./club { club, id_of, table_rows }
import ./main { play }

with scenarios, test_tabs

test "a visitor follows a review to its author's ties and reviews" {
  play(() => {
    it = club()
    tab = open_tab("/products/{it.blue}")
    tab.click("Cy")
    expect tab.is_visible("3 reviews, 2 marked · 1 tie")
    expect table_rows(tab) == [
      "Bolt | Paid work | Jun 1, 2025 to Mar 1, 2026 | Jun 1, 2024 to Mar 1, 2027 | Mar 1, 2027",
    ]
    expect tab.texts(css(".review h3")) == ["Blue", "Silent", "Red"]
    expect tab.texts(css(".review.marked h3")) == ["Blue", "Silent"]
  })
}

test "only a member's own screen offers to declare a tie" {
  play(() => {
    it = club()
    address = "/members/{id_of(it.admin)}"
    expect it.admin.open_tab(address).is_visible("Declare a tie")
    tab = it.ann.open_tab(address)
    expect tab.is_visible("Admin has no ties on record.") and not tab.is_visible("Declare a tie")
    expect open_tab("/members/nobody").is_visible("There's no such member.")
  })
}
