import test_tabs { open_tab }
import server/scenarios
import ./main { play }

test "a visitor is told that a new club has no makers" with scenarios, test_tabs {
  play(() => {
    expect open_tab("/makers").is_visible("No makers have been listed yet.")
  })
}
