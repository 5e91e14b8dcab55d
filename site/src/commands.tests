import test_tabs { BrowserTab, css, open_tab, role }
import ./helpers { headlines }

with test_tabs

fn press_both(tab: BrowserTab) {
  tab.press("delete")
  tab.press("backspace")
}

test "Delete leaves a card alone from a menu or Members, and says so when it does remove one" {
  set_time_limit(120s)
  untouched: List<Text> = ["50", "43", "1,334", "305", "72"]
  tab = open_tab("/")
  tab.resize(1440, 900)
  tab.click(css("#card-12-face"))
  for menu in [css("#count-22-next"), role(:button, "Examples")] {
    tab.click(menu)
    press_both(tab)
    expect headlines(tab) == untouched
    tab.press("escape")
  }

  tab.click(role(:tab, "Members"))
  press_both(tab)
  expect headlines(tab) == untouched

  tab.click(role(:tab, "Canvas"))
  tab.click(css("#card-12-face"))
  tab.press("delete")
  expect tab.is_visible("Deleted “We miss you”. Undo brings it back.")
  expect headlines(tab) == ["74", "45", "1,154", "251", "3"]
  tab.click("Undo")
  expect headlines(tab) == untouched
}
