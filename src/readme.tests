// The example in README.md, step by step. If this has to change, change that too.
import test_tabs { BrowserTab, css, open_tab }
import server/scenarios
import ./actions { join_by_form, sign_in_by_form }
import ./main { play_with }

fn review_red(tab: BrowserTab, stars: Str) {
  tab.click(css("tbody a", text: "Red"))
  tab.click("Write a review")
  tab.click(stars)
  tab.type("What did you think?", "It types.")
  tab.click("Publish")
}

test "a newcomer goes from an empty server to two ratings that differ" with scenarios, test_tabs {
  play_with(["ADMIN_EMAIL=admin@example.com", "ADMIN_PASSWORD=change-this-password"], () => {
    tab = open_tab("/")
    tab.click("Sign in")
    sign_in_by_form(tab, "admin", "change-this-password")

    tab.click("Catalog")
    tab.type("New maker", "Acme")
    tab.click("Add maker")
    tab.click("Add a product")
    tab.type("Name", "Red")
    tab.type("Maker", "Acme")
    tab.click("Save product")
    review_red(tab, "3 stars")

    tab.click(css("button[aria-label=Admin]"))
    tab.click("Sign out")
    tab.click("Sign in")
    join_by_form(tab, "Ann")
    review_red(tab, "5 stars")
    expect tab.texts(css("dd.figure")) == ["4.00", "4.00"]

    tab.click("Declare a tie")
    tab.type("Kind of tie", "Free sample")
    tab.type("Date", "2027-03-01")
    tab.click("Declare")
    expect tab.texts(css("dd.figure")) == ["4.00", "3.00"]
  })
}
