import test_tabs { css }
import ../helpers { fill_in, headlines, notices, open_page, open_with, saved_plan }
import ../rules/fixtures { joiners, members, never_comes, plan_of, send, subscribed_until, when }
import ../rules/plan { Plan }
import ../rules/step { Event }

with test_tabs

fn chain() -> Plan {
  plan_of([[when(:joins), :wait(2), :condition(:worked_out(1, 7)), send("Hi")]])
}

test "a trigger can be renamed, and given another event and an exit" {
  tab = open_with(chain())
  tab.click(css("#card-10-face"))
  fill_in(tab, "Campaign name", "Milestone")
  tab.type("Starts when a member", "Reaches a workout count")
  fill_in(tab, "Workouts since day 1", "1")
  tab.click("Remove them once they work out")

  expect saved_plan(tab).card(10).step
    == when(:logs_workout(1), name: "Milestone", ends_on_workout: true)
  active =
    members.count(it => it.workouts.any(hour => 0 <= hour < (it.unsubscribed_at else never_comes)))
  expect tab.is_visible("{active} reached this card")
  expect tab.count(css(".group button.faded")) == 300 - active
  tab.click("Done")
  expect tab.is_visible("1. Milestone")
}

test "only a lapse or a workout count can repeat, and any other event takes the settings away" {
  tab = open_with(plan_of([[when(:goes_idle(4))]]))
  tab.click(css("#card-10-face"))
  expect tab.value("Most entries") == "1" and tab.value("Days of rest") == "7"
  fill_in(tab, "Most entries", "3")
  fill_in(tab, "Days of rest", "5")
  tab.type("Starts when a member", "Reaches a workout count")
  repeating = when(:logs_workout(10), most_entries: 3, rest_days: 5)
  expect saved_plan(tab).card(10).step == repeating

  (label, event) = each(("Joins", Event.joins), ("Is about to renew", Event.nears_renewal(7)))
  tab.type("Starts when a member", label)
  expect not tab.is_visible("Most entries") and not tab.is_visible("Days of rest")
  expect saved_plan(tab).card(10).step == when(event)
  tab.click("Undo")
  expect saved_plan(tab).card(10).step == repeating and tab.value("Most entries") == "3"
}

test "a condition splits the members between its wires" {
  tab = open_with(chain())
  tab.click(css("#card-12-face"))
  tab.type("Ask about", "Membership")
  expect tab.texts(css("#count-12-next, #count-12-otherwise")) == ["Yes {joiners.size}", "No 0"]
  tab.type("Joined on the", "Annual plan")
  expect tab.texts(css("#count-13-next")) == ["0 finished"]
  tab.type("If no, go to", "Hi (Campaign)")
  expect tab.texts(css("#count-13-next")) == ["{joiners.size} finished"]
  tab.type("If no, go to", "The end of the campaign")
  expect saved_plan(tab).card(12).targets() == [13]
}

test "a condition can ask whether the member has entered before" {
  trigger = when(:logs_workout(1), most_entries: 2, rest_days: 1)
  tab = open_with(plan_of([[trigger, :condition(:worked_out(1, 7))]]))
  tab.click(css("#card-11-face"))
  tab.type("Ask about", "Entered this campaign before?")
  tab.reload()
  expect tab.texts(css("#card-11 strong")) == ["Entered this campaign before?"]

  // Each entry ends as it begins, and the next needs a day's rest and one more workout.
  var once = 0, twice = 0
  for member in members {
    end = subscribed_until(member)
    workouts = member.workouts.filter(hour => 0 <= hour < end)
    if workouts.size > 0 { once += 1 }
    if workouts.size > 1 and workouts[0] + 24 < end { twice += 1 }
  }

  expect tab.texts(css("#count-11-next, #count-11-otherwise")) == ["Yes {twice}", "No {once}"]
}

test "cards that look alike can be told apart when choosing where a wire goes" {
  var start = plan_of([[when(:joins), :wait(2), send("Hi"), :wait(2)]])
  start.cards = start.cards.reversed()
  tab = open_with(start)
  tab.click(css("#card-10-face"))
  expect tab.texts(css("option[value='13'], option[value='12'], option[value='11']")) == [
    "Wait 2 hours (Campaign), 2 of 2 from the top",
    "Hi (Campaign)",
    "Wait 2 hours (Campaign), 1 of 2 from the top",
  ]
}

test "a wait keeps its length when it's given one that makes no sense" {
  tab = open_with(chain())
  tab.click(css("#card-11-face"))
  tab.type("Unit", "days")
  for nonsense in ["0", "61", "-3", "", "999999999999999"] { fill_in(tab, "Wait for", nonsense) }
  expect tab.is_visible("Choose from 1 hour to 60 days.")
  expect tab.value("Wait for") == "2"
  expect saved_plan(tab).card(11).step == :wait(48)
}

// One card for each field that takes a number. They all start at 5.
fn numbered() -> Plan {
  plan_of([
    [when(:goes_idle(5)), :condition(:worked_out(5, 5)), :wait(5)],
    [when(:nears_renewal(5)), :condition(:heard_from_others(5)), send("Hi", patience: 5 * 24)],
    [when(:logs_workout(5), most_entries: 5, rest_days: 5)],
  ])
}

const number_fields: List<(Int, Text, Int, Text)> = [
  (10, "Days without a workout", 30, "Choose from 1 to 30 days."),
  (11, "At least this many", 50, "Choose a number from 1 to 50."),
  (11, "Days to look back", 30, "Choose from 1 to 30 days."),
  (12, "Wait for", 1440, "Choose from 1 hour to 60 days."),
  (20, "Days before renewal", 30, "Choose from 1 to 30 days."),
  (21, "Days to look back", 30, "Choose from 1 to 30 days."),
  (22, "Hold for at most", 60, "Choose from 1 hour to 60 days."),
  (30, "Workouts since day 1", 50, "Choose a number from 1 to 50."),
  (30, "Most entries", 10, "Choose from 1 to 10 entries."),
  (30, "Days of rest", 30, "Choose from 1 to 30 days."),
]

test "a number that's out of range is refused with the range, whose ends are accepted" {
  set_time_limit(240s)
  (card, field, most, advice) = number_fields[each(0..number_fields.size)]
  tab = open_with(numbered())
  tab.click(css("#card-{card}-face"))
  for nonsense in ["{most + 1}", "0", "-3", "1.5", "", "99999999999999999999999"] {
    fill_in(tab, field, nonsense)
    expect notices(tab) == [advice]
    expect tab.value(field) == "5" and saved_plan(tab) == numbered()
    tab.click("Dismiss")
  }

  for fitting in [1, most] {
    before = saved_plan(tab)
    fill_in(tab, field, "{fitting}")
    expect notices(tab) == [] and saved_plan(tab) != before
  }
}

test "the whole page runs with a trigger's and a condition's numbers at their limits" {
  tab = open_page()
  tab.click(css("#card-21-face"))
  fill_in(tab, "Days before renewal", "31")
  expect notices(tab) == ["Choose from 1 to 30 days."] and tab.value("Days before renewal") == "7"
  fill_in(tab, "Days before renewal", "30")

  tab.click(css("#card-4-face"))
  fill_in(tab, "At least this many", "50")
  fill_in(tab, "Days to look back", "30")
  expect tab.texts(css("#card-4 strong")) == ["50 workouts in the last 30 days?"]
  expect tab.texts(css("#count-4-next, #count-4-otherwise, #count-21-next"))
    == ["Yes 0", "No 125", "234"]
  expect headlines(tab) == ["142", "53", "1,449", "637", "99"]
}

test "a span is shown in days whenever it's whole days, and a unit that makes it too long is refused" {
  tab = open_with(plan_of([[:wait(23)]]))
  tab.click(css("#card-10-face"))
  fill_in(tab, "Wait for", "24")
  expect (tab.value("Wait for"), tab.value("Unit")) == ("1", "days")

  fill_in(tab, "Wait for", "3")
  fill_in(tab, "Wait for", "72")
  tab.click("Dismiss")
  tab.type("Unit", "hours")
  expect saved_plan(tab).card(10).step == :wait(3)

  fill_in(tab, "Wait for", "61")
  tab.type("Unit", "days")
  expect notices(tab) == ["Choose from 1 hour to 60 days."]
  expect tab.value("Unit") == "hours" and saved_plan(tab).card(10).step == :wait(61)
}

test "a blank name or subject is refused, and the page says why" {
  (card, field, kept) = each((10, "Campaign name", "Campaign"), (13, "Subject", "Hi"))
  tab = open_with(chain())
  tab.click(css("#card-{card}-face"))
  fill_in(tab, field, each("", " "))
  expect notices(tab) == ["Give it a name."]
  expect tab.value(field) == kept and saved_plan(tab) == chain()
}

test "a subject is kept when another card is clicked, unless it's blank" {
  tab = open_with(chain())
  for subject in ["Hello", " "] {
    tab.click(css("#card-13-face"))
    tab.type("Subject", subject)
    tab.click(css("#card-10-face"))
    expect tab.value("Campaign name") == "Campaign"
    expect tab.texts(css("#card-13 strong")) == ["Hello"]
  }
}

test "a message can be sent at any time or on any hour, and keeps that through other changes" {
  tab = open_with(plan_of([[send("Hi")]]))
  tab.click(css("#card-10-face"))
  expect tab.value("Send at") == ""
  expect tab.texts(css("option"))[..26]
    == ["Any time"] + List.filled_by(24, hour => "{hour.zero_pad(2)}:00") + ["hours"]

  (label, time) = each(("00:00", 0), ("23:00", 23))
  tab.type("Send at", label)
  fill_in(tab, "Subject", "Hello")
  fill_in(tab, "Hold for at most", "1")
  expect saved_plan(tab).card(10).step == send("Hello", patience: 24, at: time)
  expect tab.texts(css("#card-10 time, #card-10 small")) == [label, "Not wired to a trigger"]
}

test "a message's figures tell the punctual from the delayed and the dropped" {
  var plan = plan_of([[when(:joins), send("Hi", patience: 3)]])
  (plan.policy.quiet_from, plan.policy.quiet_until) = (21, 8)
  tab = open_with(plan)
  tab.click(css("#card-11-face"))
  early = joiners.count(it => it.joined_at % 24 < 8)
  late = joiners.count(it => it.joined_at % 24 >= 21)
  expect tab.texts(css(".figures li")) == [
    "{joiners.size} passed on",
    "0 waiting here",
    "0 removed here",
    "{joiners.size - early - late} sent on time",
    "{early} sent after a delay",
    "{late} dropped",
  ]
}

test "deleting a card joins its neighbors, even while an inbox is open" {
  tab = open_with(plan_of([[when(:joins), send("A"), send("B")]]))
  tab.click(joiners[0].name)
  tab.click(css("#card-11-face"))
  tab.click("Delete this card")
  expect tab.texts(css(".letter strong")) == ["B"]
  expect tab.is_visible("Priority")

  tab.click(css("#card-10-face"))
  tab.click("Delete this card")
  expect tab.texts(css("#card-12 small")) == ["Not wired to a trigger"]
}
