import test_tabs { css, open_tab }
import server/scenarios
import ./club { club, table_rows }
import ./main { play }
import ./ties { declared }

with scenarios, test_tabs

test "a visitor is told that a new club has no makers" {
  play(() => {
    expect open_tab("/makers").is_visible("No makers have been listed yet.")
  })
}

test "each maker's marked and independent reviews are averaged apart" {
  play(() => {
    it = club()
    _ = declared(it.ann, it.acme, "2027-02-02")  // She's still one member.
    expect table_rows(open_tab("/makers"))
      == ["Acme | 2 | 2 | 2 of 5 | 5.00 | 3.67", "Bolt | 3 | 1 | 2 of 4 | 3.50 | 4.50"]
  })
}

test "a maker's screen has just its own products and ties" {
  play(() => {
    tab = open_tab("/makers/{club().acme}")
    expect tab.texts(css(".stats dd")) == ["2", "2 of 5", "5.00", "3.67"]
    expect table_rows(tab, within: "table[aria-label=Products]") == [
      "Red | 1 of 3 | 4.33 #2 | 4.00 #2 | −0.33 | Same",
      "Caps | 1 of 2 | 4.00 #3 | 3.00 #3 | −1.00 | Same",
    ]
    expect tab.texts(css("table[aria-label=Ties] a")) == ["Ann", "Bo"]
  })
}
