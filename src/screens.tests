// What one person types mustn't spoil a screen for everyone else.
import test_tabs { css, open_tab }
import server/scenarios
import ./account { joined }
import ./club { club }
import ./main { play }
import ./ties { declared }

with scenarios, test_tabs

test "a member's long name leaves room for the rest of the ties" {
  play(() => {
    it = club()
    _ = declared(joined("wide", shown_as: "W".repeat(100)), it.acme, "2027-02-01")
    tab = open_tab("/ties")
    tab.resize(1280, 800)
    expect tab.bounding_boxes(css("th")).all(box => box.x + box.width <= 1280.0)
  })
}
