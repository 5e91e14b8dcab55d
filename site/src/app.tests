import test_tabs { css, open_tab }
import ./rules/crowd

with test_tabs

test "the page opens on three campaigns, and every new member enters Welcome" {
  tab = open_tab("/")
  expect tab.texts(css(".is-trigger strong")) == ["Welcome", "Comeback", "Renewal"]
  joiners = crowd.invent(1).count(member => member.joined_at >= 0)
  expect tab.texts(css("#count-1-next")) == ["{joiners}"]
}
