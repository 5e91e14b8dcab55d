import test_tabs { css }
import ../helpers { open_with }
import ../rules/fixtures {
  joiners, never_comes, plan_of, rivals, run_end, send, subscribed_until, when,
}

with test_tabs

test "a campaign's row counts everyone who entered once" {
  tab = open_with(plan_of([[when(:joins), :wait(720)]]))
  removed = joiners.count(
    member => (member.unsubscribed_at else never_comes) <= min(member.joined_at + 720, run_end - 1)
  )
  finished = joiners.count(member => member.joined_at + 720 < subscribed_until(member))
  waiting = joiners.size - removed - finished
  expect tab.texts(css(".entered")) == ["{joiners.size} entered"]
  expect tab.texts(css(".ledger span"))
    == ["{waiting} waiting", "{finished} finished", "{removed} removed"]
  expect tab.texts(css("#card-11 small span")) == ["{waiting} waiting", "{removed} removed"]
  expect tab.texts(css("#count-11-next")) == ["{finished} finished"]

  whole = tab.bounding_box(css(".shares")).width
  shares =
    tab.bounding_boxes(css(".shares i")).map(box => (box.width / whole * F64(joiners.size)).round())
  expect shares == [F64(waiting), F64(finished), F64(removed)]
}

test "moving a campaign up makes its message win" {
  tab = open_with(rivals())
  expect tab.texts(css("#card-21 .loss")) == ["{joiners.size} dropped"]

  tab.focus(css(".campaigns li:last-child button"))
  for key in ["space", "up", "space"] { tab.press(key) }
  expect tab.texts(css(".campaign h3")) == ["1. Second", "2. First"]
  expect tab.texts(css("#card-11 .loss")) == ["{joiners.size} dropped"]
  expect tab.count(css("#card-21 .loss")) == 0
}

test "quiet hours delay the welcome of those who join at night" {
  tab = open_with(plan_of([[when(:joins), send("Hi")]]))
  expect tab.is_visible("There are no quiet hours.")
  tab.type("From", "22:00")
  tab.type("Until", "07:00")
  at_night = joiners.count(member => not (7 <= member.joined_at % 24 < 22))
  expect tab.texts(css("#card-11 small span")) == ["{at_night} delayed"]
  expect tab.count(css(".hours .quiet")) == 9
}
