import json
import test_tabs { css, open_tab }
import ../helpers { choose_and_replace, notices, open_with, save_unheard, saved_plan, set_cap }
import ../rules/fixtures {
  joiners, never_comes, no_limits, plan_of, run_end, send, subscribed_until, when,
}
import ../rules/plan { Plan }
import ../rules/policy { Policy }

with test_tabs

// Both write to each new member at once, and the cap has room for only one.
fn rivals() -> Plan {
  plan_of(
    [
      [when(:joins, name: "First"), send("A", patience: 1)],
      [when(:joins, name: "Second"), send("B", patience: 1)],
    ],
    policy: Policy { ..no_limits, weekly_cap: 1 },
  )
}

test "a campaign's row counts everyone who entered once" {
  tab = open_with(plan_of([[when(:joins), :wait(720)]]))
  removed = joiners.count(
    member => (member.unsubscribed_at else never_comes) <= min(member.joined_at + 720, run_end - 1)
  )
  finished = joiners.count(member => member.joined_at + 720 < subscribed_until(member))
  waiting = joiners.size - removed - finished
  expect tab.texts(css(".entered")) == ["{joiners.size} entered"]
  expect tab.texts(css(".ledger span"))
    == ["{waiting} waiting", "{finished} finished", "{removed} removed"]
  expect tab.texts(css("#card-11 small span")) == ["{waiting} waiting", "{removed} removed"]
  expect tab.texts(css("#count-11-next")) == ["{finished} finished"]

  whole = tab.bounding_box(css(".shares")).width
  shares =
    tab.bounding_boxes(css(".shares i")).map(box => (box.width / whole * F64(joiners.size)).round())
  expect shares == [F64(waiting), F64(finished), F64(removed)]
}

test "moving a campaign up makes its message win" {
  tab = open_with(rivals())
  expect tab.texts(css("#card-21 .loss")) == ["{joiners.size} dropped"]

  tab.focus(css(".campaigns li:last-child button"))
  for key in ["space", "up", "space"] { tab.press(key) }
  expect tab.texts(css(".campaign h3")) == ["1. Second", "2. First"]
  expect tab.texts(css("#card-11 .loss")) == ["{joiners.size} dropped"]
  expect tab.count(css("#card-21 .loss")) == 0
}

test "quiet hours delay the welcome of those who join at night" {
  tab = open_with(plan_of([[when(:joins), send("Hi")]]))
  expect tab.is_visible("There are no quiet hours.")
  tab.type("From", "22:00")
  tab.type("Until", "07:00")
  at_night = joiners.count(member => not (7 <= member.joined_at % 24 < 22))
  expect tab.texts(css("#card-11 small span")) == ["{at_night} delayed"]
  expect tab.count(css(".hours .quiet")) == 9
}

test "a new cap can be undone and redone, and lasts through a reload" {
  tab = open_with(rivals())
  expect tab.is_disabled("Undo")
  set_cap(tab, 0)
  expect tab.count(css(".loss")) == 2
  tab.click("Undo")
  expect tab.count(css(".loss")) == 1
  tab.click("Redo")
  tab.reload()
  expect tab.count(css(".loss")) == 2
}

test "Undo can't erase what another tab has saved" {
  tab = open_with(rivals())
  tab.type("From", "22:00")
  open_tab("/").type("Until", "07:00")
  expect tab.is_disabled("Undo")
  expect (saved_plan(tab).policy.quiet_from, saved_plan(tab).policy.quiet_until) == (22, 7)
}

test "nor can any change in a tab that slept through that save, which then catches up" {
  set_time_limit(120s)
  tab = open_with(rivals())
  for hour in ["20:00", "21:00"] { tab.type("From", hour) }
  tab.click("Undo")
  newer = plan_of([[when(:joins, name: "Newer")]])
  save_unheard(tab, newer)
  match each("From", "Examples", "Undo", "Redo", "Add a wait", "Tidy up") {
    "From" => tab.type("From", "22:00")
    "Examples" => choose_and_replace(tab, "Empty canvas")
    button => tab.click(button)
  }

  expect saved_plan(tab) == newer
  expect tab.texts(css(".step strong")) == ["Newer"]
  expect tab.is_disabled("Undo") and tab.is_disabled("Redo")
  expect notices(tab)
    == ["Another tab has changed the plan, and this is the latest. Try that again."]
}

test "while the browser's storage is full, changes still build on each other" {
  tab = open_with(rivals())
  tab.set_storage_full(true)
  tab.type("From", "22:00")
  tab.type("Until", "07:00")
  expect (tab.value("From"), tab.value("Until")) == ("22", "7")
  tab.set_storage_full(false)
  set_cap(tab, 2)
  expect saved_plan(tab).policy == Policy { quiet_from: 22, quiet_until: 7, weekly_cap: 2 }
}

test "a saved plan that loops gives way to the sample, and the page says so" {
  var looping = rivals()
  looping.cards[1].next = 11
  tab = open_with(looping)
  expect tab.is_visible("Your saved plan couldn't be read, so this is the sample.")
  expect tab.count(css(".campaign")) == 3

  tab.type("From", "22:00")
  expect saved_plan(tab).policy.quiet_from == 22
  expect tab.stored(:local, "journeys.plan.unread") == json.encode(looping)
}
