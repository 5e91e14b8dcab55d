import json
import random
import test_tabs { BrowserTab, css, open_tab }
import ./helpers {
  choose, choose_and_replace, headlines, open_page, open_with, save_unheard, saved_plan, set_cap,
  together_headlines, upload,
}
import ./rules/fixtures { joiners, plan_of, send, when }

with test_tabs

fn mine() -> Plan { plan_of([[when(:joins, name: "Mine"), send("Hi")]]) }

test "an example replaces the plan, even under an open inbox, and Undo brings it back" {
  tab = open_with(mine())
  tab.click(joiners[0].name)
  choose_and_replace(tab, "Designed together")
  expect tab.texts(css(".campaign h3")) == ["1. Renewal", "2. Welcome", "3. Comeback"]
  tab.click("Undo")
  expect saved_plan(tab) == mine()
  expect tab.texts(css(".letter strong")) == ["Hi"]
}

test "the marketer's own plan isn't replaced until they agree to lose it" {
  tab = open_with(mine())
  if each(true, false) {
    choose(tab, "Designed together")
  } else {
    upload(tab, "other.json", json.encode(plan_of([])).bytes)
  }

  expect saved_plan(tab) == mine()
  expect tab.has_text(css("dialog"), "only until this page is closed or reloaded")
  tab.click("Keep mine")
  tab.reload()
  expect tab.texts(css(".campaign h3")) == ["1. Mine"]
}

test "a downloaded plan can be opened again" {
  tab = open_with(mine())
  tab.click("Download this plan")
  choose_and_replace(tab, "Empty canvas")
  expect tab.count(css(".step")) == 0
  upload(tab, "mine.json", tab.downloads()[0].body)  // An example is replaced with no question.
  expect saved_plan(tab) == mine()
}

test "a file that isn't a plan changes nothing" {
  tab = open_with(mine())
  upload(tab, "other.json", "[1, 2]".bytes)
  expect tab.is_visible("That file isn't a plan that this page can open.")
  expect saved_plan(tab) == mine()
}

fn is_asking(tab: BrowserTab) -> Bool { tab.count(css("dialog")) == 1 }

fn offers_a_replaced_plan(tab: BrowserTab) -> Bool {
  tab.click("Examples")
  is_offered = tab.is_visible("My replaced plan")
  tab.press("escape")
  is_offered
}

const with_a_cap_of_two: List<Text> = ["0", "45", "1,061", "506", "307"]
const together_with_three: List<Text> = ["0", "0", "1,084", "164", "0"]

test "a replaced plan outlasts a change in a second tab, and asks before it replaces that" {
  set_time_limit(120s)
  (first, second) = (open_tab("/"), open_tab("/"))
  expect not offers_a_replaced_plan(first) and not offers_a_replaced_plan(second)
  set_cap(first, 2)
  choose_and_replace(first, "Designed together")
  set_cap(second, 3)
  expect headlines(first) == together_with_three and not offers_a_replaced_plan(second)

  choose(first, "My replaced plan")
  first.click("Keep mine")
  expect headlines(first) == together_with_three
  choose_and_replace(first, "My replaced plan")
  expect headlines(first) == with_a_cap_of_two and headlines(second) == with_a_cap_of_two
  first.click("Undo")
  expect headlines(first) == together_with_three
}

test "a replaced plan outlasts other examples and more changes than Undo keeps, but not a reload" {
  set_time_limit(240s)
  tab = open_tab("/")
  set_cap(tab, 2)
  choose_and_replace(tab, "Designed together")
  choose(tab, "Empty canvas")
  choose(tab, "Designed together")
  tab.focus(css("#card-28-face"))
  for _ in 0..250 { tab.press("down") }
  expect saved_plan(tab).card(28).spot.y == 6 * 104 + 250 * 13

  choose_and_replace(tab, "My replaced plan")
  expect headlines(tab) == with_a_cap_of_two
  tab.reload()
  expect not offers_a_replaced_plan(tab)
}

// Two tabs take turns at random. `kept` is the last plan of the marketer's own that each replaced.
test "whatever two tabs do, each can bring back what it last replaced, and asks before it does" {
  set_time_limit(240s)
  var rng = random.new(each(0..8)), kept: List<Plan?> = [none, none], brought_back = 0
  var exchanges: List<(Plan, Plan)?> = [none, none]  // Undo takes back the latest of these.
  tabs = [open_with(mine()), open_tab("/")]
  for turn in 0..40 {
    index = rng.below(2)
    (tab, other) = (tabs[index], tabs[1 - index])
    expect offers_a_replaced_plan(tab) == (kept[index] is not none)

    var before = saved_plan(tab), wanted = Sample.blank.plan()
    kind = rng.below(12)
    match kind {
      0 => {
        tab.reload()
        kept[index] = none
      }
      1 | 2 => {
        tab.press("ctrl+z")
        if exchanges[index] == some((saved_plan(tab), before)) { kept[index] = before }
      }
      3 | 4 => set_cap(tab, rng.between(5, 14))
      5 | 6 => choose(tab, "Empty canvas")
      7 | 8 => {
        wanted = plan_of([[when(:joins, name: "File {turn}")]])
        upload(tab, "{turn}.json", json.encode(wanted).bytes)
      }
      else => {
        wanted = kept[index] else continue
        choose(tab, "My replaced plan")
        brought_back += 1
      }
    }

    if kind < 5 { continue }
    is_work_at_stake = before != wanted and before != Sample.blank.plan()
    expect is_asking(tab) == is_work_at_stake
    if is_work_at_stake {
      expect saved_plan(tab) == before

      // Work goes on in the other tab while the question is open.
      if rng.chance(0.3) { other.click("Add a wait") }
      before = saved_plan(tab)
      if other.is_visible("Done") { other.click("Done") }
      if rng.chance(0.25) {
        tab.click("Keep mine")
        wanted = before
      } else {
        tab.click("Replace")
        exchanges[index] = if kind >= 9 { (before, wanted) } else { none }
        kept[index] = before
      }
    }

    expect saved_plan(tab) == wanted
  }

  expect brought_back > 0
}

test "the question says how long a plan is kept, and when it takes another's place" {
  promise = "This tab keeps yours under Examples as “My replaced plan”, only until this page is "
    + "closed or reloaded, or you replace another plan of your own."
  advice = "To keep yours for good, download it first."
  tab = open_with(mine())
  choose(tab, "Empty canvas")
  expect tab.is_visible("{promise} {advice}")
  tab.click("Replace")
  set_cap(tab, 2)
  choose(tab, "My replaced plan")
  expect tab.is_visible("{promise} {advice}")
  tab.click("Keep mine")
  choose(tab, "Empty canvas")
  expect tab.is_visible("{promise} The one that's there now won't be kept. {advice}")
}

test "a tab that slept through another's work doesn't bring a plan back over it" {
  tab = open_with(mine())
  choose_and_replace(tab, "Empty canvas")
  newer = plan_of([[when(:joins, name: "Newer")]])
  save_unheard(tab, newer)
  choose(tab, "My replaced plan")
  expect saved_plan(tab) == newer

  for wanted in [mine(), newer] {
    choose_and_replace(tab, "My replaced plan")
    expect saved_plan(tab) == wanted
  }
}

test "bringing a plan back over other work keeps that instead, and Undo and Redo lose neither" {
  set_time_limit(120s)
  tab = open_with(mine())
  choose_and_replace(tab, "Empty canvas")
  set_cap(tab, 2)
  newer = saved_plan(tab)
  choose_and_replace(tab, "My replaced plan")

  (buttons, wanted) = each((0, newer), (1, mine()), (2, newer))
  for button in ["Undo", "Redo"][..buttons] { tab.click(button) }
  set_cap(tab, 9)
  choose_and_replace(tab, "My replaced plan")
  expect saved_plan(tab) == wanted
}

test "a plan is the marketer's own only while it differs from every example, if just by a move" {
  set_time_limit(120s)
  tab = open_page()
  for cap in [2, 4] { set_cap(tab, cap) }
  choose(tab, "Designed together")
  expect not is_asking(tab) and not offers_a_replaced_plan(tab)

  tab.press_in(css("#card-28-face"), "down")
  choose(tab, "Empty canvas")
  expect is_asking(tab)
  for button in ["Replace", "Undo"] { tab.click(button) }
  choose(tab, "My replaced plan")
  expect not is_asking(tab) and not tab.is_disabled("Redo")
  expect headlines(tab) == together_headlines
}

test "if another tab changes the plan while the question is open, Replace keeps that newest plan" {
  set_time_limit(120s)
  (first, second) = (open_tab("/"), open_tab("/"))
  set_cap(first, 2)
  choose(first, "Designed together")
  set_cap(second, 0)
  first.click("Replace")
  expect headlines(first) == together_headlines
  choose(first, "My replaced plan")
  expect not is_asking(first) and headlines(first) == ["0", "67", "0", "0", "1,302"]
}
