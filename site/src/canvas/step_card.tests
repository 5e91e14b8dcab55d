import test_tabs { BrowserTab, css, open_tab }
import ../helpers { open_with }
import ../rules/fixtures { plan_of, send, when }
import ../rules/policy { Policy }

with test_tabs

fn expect_all_to_fit(tab: BrowserTab, id: Int) {
  card = tab.bounding_box(css("#card-{id}"))
  for box in tab.bounding_boxes(css("#card-{id} :is(strong, time, small, small span)")) {
    expect card.x < box.x and box.x + box.width < card.x + card.width
    expect card.y < box.y and box.y + box.height < card.y + card.height
  }
}

test "a card says why fewer came out than went in" {
  tab = open_tab("/")
  expect tab.texts(css("#count-21-next, #count-22-next")) == ["192", "191"]
  expect tab.texts(css("#card-22 small span")) == ["34 dropped", "53 delayed", "1 waiting"]
}

test "a card's four figures fit beneath a title of two lines, with or without a time" {
  message = send("A subject that takes two lines or more", at: each(none, some(0)))
  plan = plan_of([[when(:goes_idle(1), ends_on_workout: true), message]], policy: Policy {
    quiet_from: 13,
    quiet_until: 12,
    weekly_cap: 4,
  })

  tab = open_with(plan)
  tab.type("Day", "2")
  expect tab.texts(css("#card-11 small span")).map(text => text.words().list()[1])
    == ["dropped", "delayed", "waiting", "removed"]
  expect_all_to_fit(tab, 11)
}

test "a trigger's card gives its entries and rest only if it repeats" {
  tab = open_with(plan_of([
    [
      when(
        :goes_idle(30),
        name: "A name that takes two lines or more",
        most_entries: 10,
        rest_days: 30,
      ),
    ],
    [when(:goes_idle(4))],
    [when(:joins, most_entries: 3)],
  ]))
  expect tab.texts(css("#card-10 small"))
    == ["No workout for 30 days", "Up to 10 times, 30-day rest"]
  expect tab.texts(css("#card-20 small, #card-30 small"))
    == ["No workout for 4 days", "A new member joins"]
  expect_all_to_fit(tab, 10)
  expect not tab.overflows_horizontally(css("#card-10 small + small"))
}

test "figures in the thousands fit on a card" {
  trigger = when(:logs_workout(1), ends_on_workout: true, most_entries: 10, rest_days: 1)
  steady = when(:logs_workout(1), most_entries: 10, rest_days: 1)
  var plan = plan_of(
    [[trigger, :wait(1440)], [trigger], [steady, send("Hi", patience: 8)], [steady]],
    policy: Policy { quiet_from: 18, quiet_until: 9, weekly_cap: 14 },
  )
  (plan.cards[2].next, plan.cards[5].next) = (11, 31)
  tab = open_with(plan)
  tab.type("Day", "40")
  expect tab.texts(css("#card-11 small span, #card-31 small span"))
      .map(text => text.cut(' ').0.size)
    == [3, 5, 5, 5, 2, 1]
  for id in [11, 31] {
    line = tab.bounding_boxes(css("#card-{id} small"))[0]
    for box in tab.bounding_boxes(css("#card-{id} small span")) {
      expect box.x + box.width <= line.x + line.width
    }

    expect_all_to_fit(tab, id)
  }
}

test "figures in the thousands have their comma, on wires, end flags, cards and the editor" {
  steady = when(:logs_workout(1), most_entries: 10, rest_days: 1)
  var plan = plan_of(
    [[steady, send("Hi", patience: 8), :condition(:entered_before), :wait(1)], [steady]],
    policy: Policy { quiet_from: 18, quiet_until: 9, weekly_cap: 14 },
  )
  plan.cards[4].next = 11
  tab = open_with(plan)
  tab.type("Day", "40")
  expect tab.texts(css("#count-10-next, #count-12-next, #count-12-otherwise, #count-13-next"))
    == ["1,888", "Yes 3,268", "No 494", "3,268 finished"]
  expect tab.texts(css("#card-11 small span"))
    == ["1,113 dropped", "1,522 delayed", "12 waiting", "2 removed"]

  tab.click(css("#card-11-face"))
  expect tab.is_visible("3,776 reached this card")
  expect tab.texts(css(".figures b")) == ["3,762", "12", "2", "1,129", "1,522", "1,113"]
}
