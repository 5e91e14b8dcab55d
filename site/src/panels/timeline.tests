import test_tabs { css, wait }
import ../helpers { open_with }
import ../rules/fixtures { joiners, members, never_comes, plan_of, send, when }
import ../rules/plan { Plan }
import ../rules/step { Step, Trigger }

with test_tabs

fn greeting() -> Plan { plan_of([[when(:joins), send("Hi")]]) }

fn joined_on(number: Int) -> Int { joiners.count(member => member.joined_at / 24 + 1 == number) }

test "each bar is as tall as its day's messages" {
  tab = open_with(greeting())
  expected = List.filled_by(56, index => joined_on(index + 1))
  per_message = tab.bounding_box(css(".bars")).height / F64(expected.max() else 1)
  heights = List.filled_by(56, index => {
    tab.bounding_boxes(css(".bar:nth-child({index + 1}) i")).first()?.height else 0.0
  })

  expect heights.map(height => (height / per_message).round()) == expected.map(count => F64(count))
}

test "the slider shows the whole page as it was at the end of that day" {
  tab = open_with(greeting())
  tab.type("Day", "10")
  so_far = joiners.count(member => member.joined_at < 240)
  expect tab.texts(css("#today > *")) == ["Day 10 of 56", "{joined_on(10)} sent that day"]
  expect tab.texts(css("#count-10-next")) == ["{so_far}"]
  expect tab.texts(css(".entered")) == ["{so_far} entered"]
  expect tab.is_visible("Yet to join · {joiners.size - so_far}")
  expect tab.count(css(".bar.faded")) == 46
}

test "the day that's shown includes its last hour, and not the next day's first" {
  number = each(10, 56)
  tab = open_with(plan_of([[when(:nears_renewal(30)), :wait(number * 24 - 1), :wait(1)]]))
  tab.type("Day", "{number}")
  at_launch = members.filter(member => member.joined_at < 0 and member.renews_at <= 30 * 24)
  stayed = at_launch.count(member => (member.unsubscribed_at else never_comes) >= number * 24)
  expect stayed > 0
  expect tab.texts(css("#count-11-next, #count-12-next")) == ["{stayed}", "0 finished"]
}

test "a replay starts on the first day, can be paused, and stops on the last" {
  tab = open_with(greeting())
  tab.click("Replay")
  expect tab.is_visible("Day 1 of 56")
  wait(1100ms)
  tab.click("Pause")
  wait(1s)
  expect tab.is_visible("Day 6 of 56")

  tab.click("Play")
  tab.type("Day", "54")
  wait(1s)
  expect tab.is_visible("Day 54 of 56")
  tab.click("Play")
  wait(2s)
  expect tab.is_visible("Day 56 of 56") and tab.is_visible("Replay")
}

test "each campaign's messages are drawn in its own color" {
  silent: Step = :trigger(Trigger { name: "Silent", hue: 4, event: :joins })
  tab = open_with(plan_of([[silent], [when(:joins), send("Hi")]]))
  expect tab.bounding_boxes(css(".bar .tone-4")).all(box => box.height == 0.0)
  expect tab.bounding_boxes(css(".bar .tone-0")).any(box => box.height > 0.0)
}
