import json
import test_tabs { css, open_blank_tab, open_tab }
import ../helpers { choose_and_replace, notices, open_with, save_unheard, saved_plan, set_cap }
import ../rules/fixtures { old_file, plan_of, rivals, when }
import ../rules/policy { Policy }

with test_tabs

test "a new cap can be undone and redone, and lasts through a reload" {
  tab = open_with(rivals())
  expect tab.is_disabled("Undo")
  set_cap(tab, 0)
  expect tab.count(css(".loss")) == 2
  tab.click("Undo")
  expect tab.count(css(".loss")) == 1
  tab.click("Redo")
  tab.reload()
  expect tab.count(css(".loss")) == 2
}

test "Undo can't erase what another tab has saved" {
  tab = open_with(rivals())
  tab.type("From", "22:00")
  open_tab("/").type("Until", "07:00")
  expect tab.is_disabled("Undo")
  expect (saved_plan(tab).policy.quiet_from, saved_plan(tab).policy.quiet_until) == (22, 7)
}

test "a tab that slept through another's save can't erase it by any change, and then catches up" {
  set_time_limit(120s)
  tab = open_with(rivals())
  for hour in ["20:00", "21:00"] { tab.type("From", hour) }
  tab.click("Undo")
  newer = plan_of([[when(:joins, name: "Newer")]])
  save_unheard(tab, newer)
  match each("From", "Examples", "Undo", "Redo", "Add a wait", "Tidy up") {
    "From" => tab.type("From", "22:00")
    "Examples" => choose_and_replace(tab, "Empty canvas")
    button => tab.click(button)
  }

  expect saved_plan(tab) == newer
  expect tab.texts(css(".step strong")) == ["Newer"]
  expect tab.is_disabled("Undo") and tab.is_disabled("Redo")
  expect notices(tab)
    == ["Another tab has changed the plan, and this is the latest. Try that again."]
}

test "while the browser's storage is full, changes still build on each other" {
  tab = open_with(rivals())
  tab.set_storage_full(true)
  tab.type("From", "22:00")
  tab.type("Until", "07:00")
  expect (tab.value("From"), tab.value("Until")) == ("22", "7")
  tab.set_storage_full(false)
  set_cap(tab, 2)
  expect saved_plan(tab).policy == Policy { quiet_from: 22, quiet_until: 7, weekly_cap: 2 }
}

test "a saved plan that loops gives way to the sample, and the page says so" {
  var looping = rivals()
  looping.cards[1].next = 11
  tab = open_with(looping)
  expect tab.is_visible("Your saved plan couldn't be read, so this is the sample.")
  expect tab.count(css(".campaign")) == 3

  tab.type("From", "22:00")
  expect saved_plan(tab).policy.quiet_from == 22
  expect tab.stored(:local, "journeys.plan.unread") == json.encode(looping)
}

test "a plan that was saved before campaigns could repeat opens with one entry" {
  tab = open_blank_tab()
  tab.store(:local, "journeys.plan", old_file)
  tab.visit("/")
  expect tab.texts(css("#count-10-next")) == ["260 finished"]
  tab.click(css("#card-10-face"))
  expect tab.value("Campaign name") == "Old" and tab.value("Most entries") == "1"
}
