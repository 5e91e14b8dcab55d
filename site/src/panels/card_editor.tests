import test_tabs { BrowserTab, css }
import ../helpers { joiners, members, open_with, saved_plan }
import ../rules/plan { Plan, plan_of, send, when }

with test_tabs

fn line() -> Plan {
  plan_of([[when(:joins), :wait(2), :condition(:worked_out(1, 7)), send("Hi")]])
}

fn enter(tab: BrowserTab, field: Str, text: Str) {
  tab.type(field, text)
  tab.press("enter")
}

test "a trigger can be renamed, and given another event and an exit" {
  tab = open_with(line())
  tab.click(css("#card-10-face"))
  enter(tab, "Campaign name", "Milestone")
  tab.type("Starts when a member", "Reaches a workout count")
  enter(tab, "Workouts since day 1", "1")
  tab.click("Remove them once they work out")

  expect saved_plan(tab).card(10).step
    == when(:logs_workout(1), name: "Milestone", ends_on_workout: true)
  active = members.count(it => it.workouts.any(hour => 0 <= hour < (it.unsubscribed_at else 9999)))
  expect tab.is_visible("{active} reached this card")
  expect tab.count(css(".group button.faded")) == 300 - active
  tab.click("Done")
  expect tab.is_visible("1. Milestone")
}

test "a condition splits the members between its wires" {
  tab = open_with(line())
  tab.click(css("#card-12-face"))
  tab.type("Ask about", "Membership")
  expect tab.texts(css("#count-12-next, #count-12-otherwise")) == ["Yes {joiners.size}", "No 0"]
  tab.type("Joined on the", "Annual plan")
  expect tab.texts(css("#count-13-next")) == ["0 finished"]
  tab.type("If no, go to", "Hi (Campaign)")
  expect tab.texts(css("#count-13-next")) == ["{joiners.size} finished"]
  tab.type("If no, go to", "The end of the campaign")
  expect saved_plan(tab).card(12).targets() == [13]
}

test "a wait keeps its length when it's given one that makes no sense" {
  tab = open_with(line())
  tab.click(css("#card-11-face"))
  tab.type("Unit", "days")
  for nonsense in ["0", "61", "-3", "", "999999999999999"] { enter(tab, "Wait for", nonsense) }
  expect tab.is_visible("Choose from 1 hour to 60 days.")
  expect tab.value("Wait for") == "2"
  expect saved_plan(tab).card(11).step == :wait(48)
}

test "a subject is kept when another card is clicked, unless it's blank" {
  tab = open_with(line())
  for subject in ["Hello", " "] {
    tab.click(css("#card-13-face"))
    tab.type("Subject", subject)
    tab.click(css("#card-10-face"))
    expect tab.value("Campaign name") == "Campaign"
    expect tab.texts(css("#card-13 strong")) == ["Hello"]
  }
}

test "a message's figures tell the punctual from the delayed and the dropped" {
  var plan = plan_of([[when(:joins), send("Hi", patience: 3)]])
  (plan.policy.quiet_from, plan.policy.quiet_until) = (21, 8)
  tab = open_with(plan)
  tab.click(css("#card-11-face"))
  early = joiners.count(it => it.joined_at % 24 < 8)
  late = joiners.count(it => it.joined_at % 24 >= 21)
  expect tab.texts(css(".figures li")) == [
    "{joiners.size} passed on",
    "0 waiting here",
    "0 removed here",
    "{joiners.size - early - late} sent on time",
    "{early} sent after a delay",
    "{late} dropped",
  ]
}

test "deleting a card joins its neighbors, even while an inbox is open" {
  tab = open_with(plan_of([[when(:joins), send("A"), send("B")]]))
  tab.click(joiners[0].name)
  tab.click(css("#card-11-face"))
  tab.click("Delete this card")
  expect tab.texts(css(".letter strong")) == ["B"]
  expect tab.is_visible("Priority")

  tab.click(css("#card-10-face"))
  tab.click("Delete this card")
  expect tab.texts(css("#card-12 small")) == ["Not wired to a trigger"]
}
