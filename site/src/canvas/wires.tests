import test_tabs { BrowserTab, css }
import ../helpers { headlines, open_with, saved_plan }
import ../rules/samples { Sample }

with test_tabs

fn rewired(from: Int, to: Int) -> BrowserTab {
  tab = open_with(Sample.alone.plan())
  tab.drag(css("#card-{from} .outlet"), css("#card-{to}"))
  tab
}

fn expect_nothing_hidden(tab: BrowserTab) {
  boxes = tab.bounding_boxes(css(".count"))
  for box in boxes { expect boxes.count(other => other.overlaps(box)) == 1 }
}

test "a wire that crosses another leaves its number to be read, and clicked to cut it" {
  tab = rewired(23, 7)
  expect headlines(tab) == ["50", "45", "1,166", "256", "60"]
  expect tab.texts(css("#count-14-next, #count-23-next")) == ["133", "178"]
  expect_nothing_hidden(tab)

  tab.point_at(css("#count-14-next"), 15.0, 8.0)
  tab.pointer_down()
  tab.pointer_up()
  tab.click("Cut this wire")
  expect saved_plan(tab).card(14).next is none and saved_plan(tab).card(23).next == 7
}

test "tidying up hides no number" {
  tab = rewired(6, 27)
  tab.click("Tidy up")
  expect tab.texts(css("#count-15-next, #count-25-next")) == ["99", "120"]
  expect_nothing_hidden(tab)
}
