import test_tabs { BrowserTab, css }
import ../helpers { headlines, member_row, open_page, open_with, set_cap }
import ../rules/editing
import ../rules/fixtures {
  evening_nudge, idler, joiners, lapse, members, plan_of, repeating_comeback, run_end, send,
  subscribed_until, ten_on, when, working_out_on,
}
import ../rules/member { Member }
import ../rules/plan { Plan }
import ../rules/policy { Policy }
import ../rules/samples { Sample }
import ../rules/story

with test_tabs

fn one_message_a_week() -> Plan {
  plan_of(
    [
      [when(:joins, name: "First"), send("Hello")],
      [when(:joins, name: "Second"), send("Offer", patience: 24), :wait(1440)],
    ],
    policy: Policy { quiet_from: 21, quiet_until: 8, weekly_cap: 1 },
  )
}

fn night_owl() -> Member {
  joiners.first_where(
    it => it.joined_at % 24 == 22 and it.habit == :regular and it.unsubscribed_at is none
  ) else panic("nobody joins at 22:00")
}

// As in "day 9, Tue".
fn day_text(number: Int) -> Text {
  "day {number}, {["Mon", "Tue", "Wed", "Thu", "Fri", "Sat", "Sun"][(number - 1) % 7]}"
}

test "an inbox gives the reasons for a delayed message and a dropped one" {
  tab = open_with(one_message_a_week())
  tab.click(night_owl().name)
  today = night_owl().joined_at / 24 + 1
  tomorrow = day_text(today + 1)

  expect tab.texts(css(".letter strong")) == ["Hello", "Offer"]
  expect tab.texts(css(".letter .fate")) == ["Delayed", "Dropped"]
  expect tab.texts(css(".letter small"))
    == ["First · {tomorrow} 08:00", "Second · {tomorrow} 22:00"]
  expect tab.texts(css(".reason")) == [
    "Held 10 hours by quiet hours, 21:00 to 08:00.",
    "Held 10 hours by quiet hours, 21:00 to 08:00.",
    "Held 1 hour behind First, which has a higher priority.",
    "Held 13 hours by the weekly cap, after 1 from First.",
    "It was dropped, since it may wait no longer than that.",
    "In its last hour, it was stopped by the weekly cap, after 1 from First.",
  ]
  expect tab.texts(css(".entries li")) == [
    "First: entered on day {today}, and finished on day {today + 1}.",
    "Second: entered on day {today}, and is waiting at “Wait 60 days”.",
  ]

  expect tab.texts(css(".calendar > small")).join(" ") == "Mon Tue Wed Thu Fri Sat Sun"
  expect tab.texts(css(".day:has(.sent)")) == ["{today + 1}"]
  expect tab.texts(css(".day:has(.dropped)")) == ["{today + 1}"]
  expect tab.texts(css(".day:has(svg)")) == night_owl().workouts.map(hour => "{hour / 24 + 1}")
}

test "an inbox says when a member unsubscribed" {
  tab = open_with(one_message_a_week())
  leaver = joiners.first_where(it => subscribed_until(it) < run_end) else panic("nobody leaves")
  (joined, left) = (leaver.joined_at / 24 + 1, (leaver.unsubscribed_at else 0) / 24 + 1)
  tab.click(leaver.name)
  expect tab.has_text(css(".who"), "Joined on day {joined} · Unsubscribed on day {left}")
  expect tab.texts(css(".entries li"))[1]
    == "Second: entered on day {joined}, and was removed on day {left} after unsubscribing."
}

test "an inbox says how badly its member was pestered and forgotten" {
  tab = open_with(plan_of([[when(:joins), send("A"), send("B"), :wait(23), send("C")]]))
  last_heard = idler.joined_at + 24
  tab.click(idler.name)
  silence = "Forgotten for {(run_end - last_heard) / 24} days, from day {last_heard / 24 + 1}."
  expect tab.texts(css(".verdict")) == ["Pestered with 3 messages in 1 day. {silence}"]
}

test "an open inbox follows changes to the plan" {
  tab = open_with(one_message_a_week())
  tab.click(night_owl().name)
  set_cap(tab, 2)
  expect tab.texts(css(".letter .fate")) == ["Delayed", "Delayed"]
}

test "the canvas fades the cards that the member never reached" {
  tab = open_with(one_message_a_week())
  veteran = members.first_where(it => it.joined_at < 0) else panic("everyone is new")
  tab.click(veteran.name)
  expect tab.is_visible("No campaign has tried to write to this member.")
  expect tab.count(css(".step.faded")) == 5
  tab.click("Everyone")
  expect tab.is_focused(veteran.name)
  tab.click(night_owl().name)
  expect tab.count(css(".step.faded")) == 0
  expect tab.texts(css(".count.faded")) == ["0 finished"]
}

test "an inbox's arrows go round the members of one mood" {
  tab = open_with(plan_of([]))
  ghosts = tab.count(css(".group.mood-forgotten button"))
  last = tab.name_of(css(".group.mood-forgotten button:last-of-type"))

  tab.click(css(".group.mood-forgotten button:first-of-type"))
  tab.click("Previous member")
  expect tab.is_visible("{ghosts} of {ghosts}") and tab.texts(css(".who h2")) == [last]
  tab.click("Next member")
  expect tab.is_visible("1 of {ghosts}")
}

test "an inbox says when a workout ended a campaign" {
  tab = open_with(plan_of([[when(:joins, ends_on_workout: true), :wait(1440)]]))
  tab.click(night_owl().name)
  (joined, trained) = (night_owl().joined_at / 24 + 1, night_owl().workouts[0] / 24 + 1)
  expect tab.texts(css(".entries li"))
    == ["Campaign: entered on day {joined}, and was removed on day {trained} after working out."]
}

fn lapse_outlook(member: Member, until: Int) -> Text? {
  told = story.run(lapse(), member, until)
  outlook(try told.entries_by_rank[0].last(), lapse().campaigns()[0].trigger, told)
}

test "a member is resting from when they leave until the hour when the rest ends" {
  resting = "They're resting until day 10, Wed 10:00."
  member = working_out_on([5, 9])
  expect lapse_outlook(member, ten_on(5)) is none
  for until in [ten_on(5) + 1, 7 * 24, ten_on(10)] {
    expect lapse_outlook(member, until) == resting
  }

  expect lapse_outlook(member, ten_on(10) + 1) is none
}

test "a member who is out of their last entry has used them all, and isn't resting" {
  member = working_out_on([5, 15, 25, 35])
  expect lapse_outlook(member, 19 * 24) is none
  expect lapse_outlook(member, each(21, 56) * 24) == "They've used all 3 entries."
}

test "a member who has unsubscribed isn't said to be resting, or to have used all their entries" {
  left_at = each(7, 21) * 24
  member = Member { ..working_out_on([5, 15, 25, 35]), unsubscribed_at: left_at }
  expect lapse_outlook(member, left_at) is not none
  expect lapse_outlook(member, left_at + 1) is none
}

test "an inbox lists each entry and marks its messages, and the canvas shows every way taken" {
  trigger = when(:logs_workout(1), name: "Cheer", most_entries: 2, rest_days: 5)
  var plan = plan_of([[trigger, :condition(:entered_before), send("Again")], [send("First")]])
  plan.cards[1].otherwise = 20
  tab = open_with(plan)
  tab.click(night_owl().name)

  first = night_owl().workouts[0]
  (entered, rested) = (first / 24 + 1, first / 24 + 6)
  once = "Cheer: entered on day {entered}, and finished on day {entered}."
  expect tab.texts(css(".entries li")) == [
    once,
    "Cheer, 2nd time: entered on day {rested}, and finished on day {rested}. They've used all 2 entries.",
  ]
  expect tab.texts(css(".letter strong")) == ["First", "Again"]
  expect tab.texts(css(".letter small"))
    == ["Cheer · {moment_text(first)}", "Cheer, 2nd time · {moment_text(first + 120)}"]
  expect tab.count(css(".step.faded, .count.faded")) == 0

  tab.type("Day", "{rested - 1}")
  expect tab.texts(css(".entries li"))
    == ["{once} They're resting until {moment_text(first + 120)}."]
  expect tab.texts(css(".step.faded strong")) == ["Again"]
}

test "an inbox lists a message as scheduled until its time, while the member waits on its card" {
  tab = open_with(evening_nudge())
  tab.click(night_owl().name)
  today = night_owl().joined_at / 24 + 1
  tomorrow = day_text(today + 1)

  tab.type("Day", "{today}")
  expect tab.texts(css(".letter strong, .letter .fate, .letter small, .reason"))
    == ["A", "Scheduled", "Campaign · {tomorrow} 17:00"]
  expect tab.texts(css(".entries li"))
    == ["Campaign: entered on day {today}, and is waiting at “A”."]
  waiting = joiners.count(it => 17 < it.joined_at - (today - 1) * 24 < 24)
  expect tab.texts(css("#card-11 small span")) == ["{waiting} waiting"]

  tab.type("Day", "{today + 1}")
  expect tab.texts(css(".letter strong, .letter .fate, .letter small, .reason"))
    == ["A", "Sent", "Campaign · {tomorrow} 17:00"]
}

fn renewal_held_an_hour_from(time: Int, comeback_at: Int? = none) -> BrowserTab {
  var plan = Sample.alone.plan()
  editing.set_step(edit plan, 22, send("You renew next week", patience: 1, at: time))
  editing.set_step(edit plan, 12, send("We miss you", at: comeback_at))
  open_with(plan)
}

// When the member's one dropped message from Renewal was dropped, and why.
fn renewal_drop(tab: BrowserTab, member: Str) -> List<Text> {
  tab.click(member)
  lines = tab.texts(css(".fate-dropped.tone-2 :is(small, .reason)"))
  tab.click("Everyone")
  lines
}

test "an inbox says that a higher priority took a message's last hour" {
  tab = renewal_held_an_hour_from(7)
  expect headlines(tab) == ["48", "45", "1,318", "361", "88"]
  expect renewal_drop(tab, "Ada Costa") == [
    "Renewal · day 23, Tue 08:00",
    "Held 1 hour by quiet hours, 21:00 to 08:00.",
    "It was dropped, since it may wait no longer than that.",
    "Comeback, which has a higher priority, took its last hour.",
  ]
}

test "an inbox says that quiet hours or the cap stopped a message in its last hour" {
  tab = renewal_held_an_hour_from(20, comeback_at: 20)
  expect headlines(tab) == ["77", "45", "1,303", "196", "98"]
  expect renewal_drop(tab, "Dev Evans") == [
    "Renewal · day 35, Sun 21:00",
    "Held 1 hour behind Comeback, which has a higher priority.",
    "It was dropped, since it may wait no longer than that.",
    "In its last hour, it was stopped by quiet hours, 21:00 to 08:00.",
  ]
  expect renewal_drop(tab, "Amir Ito") == [
    "Renewal · day 19, Fri 21:00",
    "Held 1 hour behind Comeback, which has a higher priority.",
    "It was dropped, since it may wait no longer than that.",
    "In its last hour, it was stopped by the weekly cap, after 2 from Welcome and 2 from Comeback.",
  ]
}

test "a message that's still held gives when it was due, and its reasons so far" {
  tab = open_page()
  tab.type("Day", "20")
  expect headlines(tab) == ["9", "0", "461", "97", "25"]
  tab.click("Amir Ito")
  expect tab.texts(css(".fate-held :is(strong, .fate, small, .reason)")) == [
    "You renew next week",
    "Still held",
    "Renewal · due day 19, Fri 17:00",
    "Held 1 hour behind Comeback, which has a higher priority.",
    "Held 1 day 6 hours by the weekly cap, after 2 from Welcome and 2 from Comeback.",
  ]

  expect member_row(tab, "Amir Ito") == ["Amir Ito", "", "Pestered", "5", "1", "0", "2 days"]
}

test "a cap of none drops every message, and an inbox says that it allows none" {
  tab = open_page()
  set_cap(tab, 0)
  expect headlines(tab) == ["0", "67", "0", "0", "1,302"]
  tab.click("Ada Costa")
  expect tab.texts(css(".letter .fate")) == List.filled(7, Text("Dropped"))
  expect tab.texts(css(".letter:first-child :is(strong, small, .reason)")) == [
    "Welcome aboard!",
    "Welcome · day 17, Wed 09:00",
    "Held 2 days by the weekly cap, which allows no messages.",
    "It was dropped, since it may wait no longer than that.",
    "In its last hour, it was stopped by the weekly cap, which allows no messages.",
  ]
}

test "a later entry's dropped messages say who had used the cap in their last hour" {
  tab = open_with(repeating_comeback())
  set_cap(tab, 2)
  expect headlines(tab) == ["0", "44", "1,270", "550", "379"]
  tab.click("Bea Lopez")
  ending = "In its last hour, it was stopped by the weekly cap, after 2 from Renewal."
  expect tab.texts(css(".fate-dropped :is(strong, small, .reason:last-child)")) == [
    "We miss you",
    "Comeback, 2nd time · day 20, Sat 19:00",
    ending,
    "Save your streak",
    "Comeback, 2nd time · day 24, Wed 19:00",
    ending,
  ]
}
