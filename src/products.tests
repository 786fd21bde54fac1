import test_tabs { css, open_tab }
import server/scenarios
import ./actions { change_stars, declared, joined, reviewed, skip_to }
import ./club { club }
import ./main { play }

with scenarios, test_tabs

test "a visitor sees both ratings, and which review is marked and why" {
  play(() => {
    tab = open_tab("/products/{club().red}")
    expect tab.texts(css("dl.all dd")) == ["4.33", "3 reviews", "#2 overall"]
    expect tab.texts(css("dl.independent dd")) == ["4.00", "2 reviews", "#2 overall"]
    expect tab.is_visible("Without 1 marked review, its rating falls by 0.33.")
    expect tab.texts(css(".review h3")) == ["Cy", "Bo", "Ann"]
    expect tab.texts(css(".mark p"))
      == ["Acme (maker) · Free sample, Jan 15, 2027 · “Ninety switches”"]
    expect tab.attribute(css(".marked .stars"), "aria-label") == "5 out of 5 stars"
    expect tab.texts(css(".stars")) == ["★★★★★", "★★★★★", "★★★★★"]
    expect tab.texts(css(".stars .unlit")) == ["★", "★", ""]

    tab.click("Independent (2)")
    expect tab.texts(css(".review h3")) == ["Cy", "Bo"]
    tab.click("Marked (1)")
    expect tab.texts(css(".review h3")) == ["Ann"]
  })
}

test "the bars split each number of stars into independent and marked" {
  play(() => {
    tab = open_tab("/products/{club().red}")
    expect tab.texts(css(".bars .number")) == ["1", "2", "0", "0", "0"]
    for (row, label, independent, marked) in [
      (1, "5 stars: 0 independent, 1 marked", 0, 50),
      (2, "4 stars: 2 independent, 0 marked", 100, 0),
    ] {
      bar = ".bars li:nth-child({row}) .bar"
      expect tab.attribute(css(bar), "aria-label") == label
      expect (tab.attribute(css("{bar} .independent"), "style") else "").contains(" {independent}%")
      expect (tab.attribute(css("{bar} .tied"), "style") else "").contains(" {marked}%")
    }
  })
}

test "a rating may rise without its marked reviews, or be left with none" {
  play(() => {
    it = club()
    tab = open_tab("/products/{it.blue}")
    expect tab.is_visible("Without 1 marked review, its rating rises by 0.83.")
    expect tab.texts(css("dl.independent dd")) == ["4.50", "2 reviews", "#1 overall"]
    expect tab.texts(css(".mark p")) == ["Bolt (maker) · Paid work, Jun 1, 2025 to Mar 1, 2026"]

    tab.visit("/products/{it.silent}")
    expect tab.texts(css("dl.independent dd")) == ["–", "0 reviews", "Not ranked"]
    expect tab.is_visible("Every review is marked, so it has no independent rating yet.")
    tab.visit("/products/nothing")
    expect tab.is_visible("That product isn't listed.")
  })
}

test "a mark names only the ties that reach it, and says which were declared later" {
  play(() => {
    it = club()
    review = reviewed(it.bo, it.silent, 3)
    skip_to("2027-03-09")
    change_stars(it.bo, review, 4)
    _ = (declared(it.bo, it.bolt, "2027-02-02"), declared(it.bo, it.bolt, "2020-02-02"))
    _ = declared(it.bo, it.acme, "2027-02-03")
    tab = open_tab("/products/{it.silent}")
    expect tab.texts(css(".review small")) == ["Mar 1, 2027 · edited Mar 9, 2027", "Mar 1, 2027"]
    expect tab.texts(css(".mark p")) == [
      "Bolt (maker) · Free sample, Feb 2, 2027 · declared later, on Mar 9, 2027",
      "Bolt (maker) · Paid work, Jun 1, 2025 to Mar 1, 2026",
    ]
  })
}

test "a mark names the first five ties to be declared, and leads to the rest" {
  play(() => {
    it = club()
    for month in 1..=4 { _ = declared(it.ann, it.acme, "2026-0{month + 3}-01") }
    tab = open_tab("/products/{it.red}")
    expect tab.count(css(".mark p")) == 5 and tab.count(css(".mark a")) == 0

    _ = (declared(it.ann, it.acme, "2027-02-01"), declared(it.ann, it.acme, "2020-01-01"))
    tab.reload()
    expect tab.texts(css(".mark p")) == [
      "Acme (maker) · Free sample, Jan 15, 2027 · “Ninety switches”",
      "Acme (maker) · Free sample, Jul 1, 2026",
      "Acme (maker) · Free sample, Jun 1, 2026",
      "Acme (maker) · Free sample, May 1, 2026",
      "Acme (maker) · Free sample, Apr 1, 2026",
      "And 1 more tie",
    ]
    tab.click("And 1 more tie")
    expect tab.is_visible("3 reviews, 2 marked · 7 ties")
  })
}

test "an open screen follows a tie that someone else declares" {
  play(() => {
    it = club()
    tab = open_tab("/products/{it.caps}")
    _ = declared(it.bo, it.acme, "2027-02-02")
    expect scenarios.becomes_true(15s, () => tab.is_visible("Marked (2)"))
  })
}

test "the second page of reviews starts where the first ends" {
  play(() => {
    red = club().red
    for number in 1..=19 { _ = reviewed(joined("m{number}"), red, 3) }
    tab = open_tab("/products/{red}")
    expect tab.count(css(".review")) == 20
    tab.click("Next page")
    expect tab.texts(css(".review h3")) == ["Bo", "Ann"]
    tab.click("Marked (1)")
    expect tab.texts(css(".review h3")) == ["Ann"]
  })
}
