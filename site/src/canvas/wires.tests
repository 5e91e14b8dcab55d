import test_tabs { BrowserTab, css }
import ../helpers { headlines, open_with, saved_plan }
import ../rules/fixtures { members, plan_of, run_end, send, when }
import ../rules/layout { card_width }
import ../rules/plan { Spot }
import ../rules/report { Report }
import ../rules/samples { Sample }
import ../rules/verdict { Tolerance }

with test_tabs

fn rewired(from: Int, to: Int) -> BrowserTab {
  tab = open_with(Sample.alone.plan())
  tab.drag(css("#card-{from} .outlet"), css("#card-{to}"))
  tab
}

fn expect_nothing_hidden(tab: BrowserTab) {
  boxes = tab.bounding_boxes(css(".count"))
  for box in boxes { expect boxes.count(other => other.overlaps(box)) == 1 }
}

test "a wire that crosses another leaves its number to be read, and clicked to cut it" {
  tab = rewired(23, 7)
  expect headlines(tab) == ["50", "45", "1,166", "256", "60"]
  expect tab.texts(css("#count-14-next, #count-23-next")) == ["133", "178"]
  expect_nothing_hidden(tab)

  tab.point_at(css("#count-14-next"), 15.0, 8.0)
  tab.pointer_down()
  tab.pointer_up()
  tab.click("Cut this wire")
  expect saved_plan(tab).card(14).next is none and saved_plan(tab).card(23).next == 7
}

test "tidying up hides no number" {
  tab = rewired(6, 27)
  tab.click("Tidy up")
  expect tab.texts(css("#count-15-next, #count-25-next")) == ["99", "120"]
  expect_nothing_hidden(tab)
}

// Its cards are in one pile. It has each kind of label, with counts from 0 to the thousands.
fn piled() -> Plan {
  trigger = when(:logs_workout(1), most_entries: 10, rest_days: 1)
  asks = [trigger, :condition(:entered_before)]
  var plan = plan_of([asks + [:wait(1)], asks, [send("Loose")]])
  for edit card in plan.cards { card.spot = Spot {} }
  plan
}

test "each label is drawn within the room that it's given" {
  plan = each(Sample.alone.plan(), piled())
  traffic = Report(plan, members, Tolerance {}, run_end).traffic
  tab = open_with(plan)
  card = plan.cards[0]
  drawn_card = tab.bounding_box(css("#card-{card.id}"))
  scale = drawn_card.width / F64(card_width)
  boxes = tab.bounding_boxes(css(".count"))
  areas = labels.place(plan, outlet => traffic.through(outlet))
  for index, wire in wires_of(plan) {
    (box, area) = (boxes[index], areas[wire.outlet])
    left = (box.x - drawn_card.x) / scale + F64(card.spot.x - area.left)
    top = (box.y - drawn_card.y) / scale + F64(card.spot.y - area.top)
    expect left >= 0.0 and left + box.width / scale <= F64(area.width)
    expect top >= 0.0 and top + box.height / scale <= F64(area.height)
  }

  expect_nothing_hidden(tab)
}

fn middles_of_labels(tab: BrowserTab) -> List<(F64, F64)> {
  tab.bounding_boxes(css(".count")).map(box => (box.x + box.width / 2.0, box.y + box.height / 2.0))
}

test "every number and end flag stays put as its count grows" {
  tab = rewired(23, 7)
  at_the_end = middles_of_labels(tab)
  (day, crossed, crossing) = each((1, "0", "0"), (14, "49", "13"))
  tab.type("Day", "{day}")
  expect tab.texts(css("#count-14-next, #count-23-next")) == [crossed, crossing]
  for index, (x, y) in middles_of_labels(tab) {
    expect (x - at_the_end[index].0).abs() < 0.01 and (y - at_the_end[index].1).abs() < 0.01
  }
}
