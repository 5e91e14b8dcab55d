import json
import test_tabs { css }
import ./helpers { joiners, open_with, saved_plan }
import ./rules/plan { plan_of, send, when }

with test_tabs

fn mine() -> Plan { plan_of([[when(:joins, name: "Mine"), send("Hi")]]) }

test "an example replaces the plan, even under an open inbox, and Undo brings it back" {
  tab = open_with(mine())
  tab.click(joiners[0].name)
  tab.click("Examples")
  tab.click("Designed together")
  tab.click("Replace")
  expect tab.texts(css(".campaign h3")) == ["1. Renewal", "2. Welcome", "3. Comeback"]
  tab.click("Undo")
  expect saved_plan(tab) == mine()
  expect tab.texts(css(".letter strong")) == ["Hi"]
}

test "the marketer's own plan isn't replaced until they agree to lose it" {
  tab = open_with(mine())
  if each(true, false) {
    tab.click("Examples")
    tab.click("Designed together")
  } else {
    tab.add_file("other.json", "application/json", json.encode(plan_of([])).bytes)
    tab.type("Open a plan", "other.json")
  }

  expect saved_plan(tab) == mine()
  expect tab.has_text(css("dialog"), "only until this page is closed or reloaded")
  tab.click("Keep mine")
  tab.reload()
  expect tab.texts(css(".campaign h3")) == ["1. Mine"]
}

test "a downloaded plan can be opened again" {
  tab = open_with(mine())
  tab.click("Download this plan")
  tab.click("Examples")
  tab.click("Empty canvas")
  tab.click("Replace")
  expect tab.count(css(".step")) == 0
  tab.add_file("mine.json", "application/json", tab.downloads()[0].body)
  tab.type("Open a plan", "mine.json")  // An example is replaced with no question.
  expect saved_plan(tab) == mine()
}

test "a file that isn't a plan changes nothing" {
  tab = open_with(mine())
  tab.add_file("other.json", "application/json", "[1, 2]".bytes)
  tab.type("Open a plan", "other.json")
  expect tab.is_visible("That file isn't a plan that this page can open.")
  expect saved_plan(tab) == mine()
}
