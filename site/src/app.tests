import test_tabs { css, open_tab, wait }
import ./helpers { open_with, saved_plan }
import ./rules/crowd
import ./rules/plan { plan_of, send }

with test_tabs

test "the page opens on three campaigns, and every new member enters Welcome" {
  tab = open_tab("/")
  expect tab.texts(css(".is-trigger strong")) == ["Welcome", "Comeback", "Renewal"]
  joiners = crowd.invent(1).count(member => member.joined_at >= 0)
  expect tab.texts(css("#count-1-next")) == ["{joiners}"]
}

test "on a phone, nothing overflows, and cards and inboxes open in sheets" {
  tab = open_tab("/")
  tab.resize(390, 800)
  expect not tab.overflows_horizontally(css("html")) and not tab.overflows_horizontally(css("main"))

  tab.tap(css("#card-2-face"))
  tab.type("Subject", "Hello")
  tab.tap("Done")
  expect tab.texts(css("#card-2 strong")) == ["Hello"]

  tab.click(css("#face-0"))
  expect tab.texts(css("dialog .who h2")) == [crowd.invent(1)[0].name]
  tab.press("escape")
  expect tab.count(css("dialog")) == 0
}

test "a subject that's still being typed is kept when a finger taps outside its editor" {
  tab = open_tab("/")
  tab.resize(each(390, 1440), 900)
  tab.tap(css("#card-2-face"))
  tab.type("Subject", "Hello")
  if tab.count(css("dialog")) > 0 {
    tab.finger_down(css("dialog"), 5.0, -20.0)
  } else {
    tab.finger_down(css("#canvas"), 45.0, 45.0)
  }

  tab.finger_up()
  expect not tab.is_visible("Done")
  expect tab.texts(css("#card-2 strong")) == ["Hello"]
}

test "so is any entry, when a tablet is turned either way or the page is left" {
  set_time_limit(240s)
  (field, typed, wanted) =
    each(("Subject", "Hello", send("Hello")), ("Hold for at most", "5", send("Hi", patience: 120)))
  (width, height) = each((1180, 820), (820, 1180))
  tab = open_with(plan_of([[send("Hi")]]))
  tab.resize(width, height)
  tab.click(css("#card-10-face"))
  tab.type(field, typed)
  if each(true, false) { tab.resize(height, width) } else { tab.reload() }
  wait(100ms)
  expect saved_plan(tab).card(10).step == wanted
}

test "random use doesn't break the page" {
  set_time_limit(240s)
  tab = open_tab("/")
  tab.resize(each(390, 1440), 900)
  tab.click(css("#card-11-face"))
  tab.run_random_steps(50)
}
