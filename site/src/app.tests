import test_tabs { BrowserTab, css, open_tab, wait }
import ./helpers {
  alone_headlines, choose_and_replace, fill_in, headlines, open_page, open_with, saved_plan,
  together_headlines, upload,
}
import ./rules/fixtures { evening_welcome, joiners, members, plan_of, repeating_comeback, send }

with test_tabs

test "the page opens on three campaigns, and every new member enters Welcome" {
  tab = open_tab("/")
  expect tab.texts(css(".is-trigger strong")) == ["Welcome", "Comeback", "Renewal"]
  expect tab.texts(css("#count-1-next")) == ["{joiners.size}"]
}

test "the example in README.md runs as shown" {
  set_time_limit(120s)
  tab = open_page(width: 1150)
  expect headlines(tab) == alone_headlines

  tab.click(css(".group.mood-pestered button:first-of-type"))
  expect tab.texts(css(".who h2, .verdict")) == ["Ada Costa", "Pestered with 3 messages in 2 days."]
  expect tab.texts(css(".letter small"))[2..5] == [
    "Welcome · day 20, Sat 09:00",
    "Comeback · day 21, Sun 08:00",
    "Renewal · day 22, Mon 09:00",
  ]
  expect tab.texts(css(".fate-dropped :is(strong, .reason)")) == [
    "Save your streak",
    "Held 22 hours by the weekly cap, after 2 from Welcome, 1 from Comeback and 1 from Renewal.",
    "It was dropped when a workout ended the campaign.",
  ]

  tab.click(css("#card-11-face"))
  fill_in(tab, "Days without a workout", "10")
  expect tab.texts(css(".verdict")) == ["Neither pestered nor forgotten."]
  tab.click("Everyone")
  expect headlines(tab) == ["52", "33", "1,217", "178", "33"]
  expect tab.is_visible("For 52 of them, Comeback and Renewal piled up.")

  choose_and_replace(tab, "Designed together")
  expect headlines(tab) == together_headlines

  tab.click(css("#card-27-face"))
  fill_in(tab, "Wait for", "3")
  expect headlines(tab) == ["0", "0", "1,079", "142", "0"]
}

const with_repeats: List<Text> = ["62", "41", "1,616", "357", "81"]

const about_passes =
  "Wires, cards and end flags count every pass, so a member who enters again counts again."

fn repeat_comeback(tab: BrowserTab) {
  tab.click(css("#card-11-face"))
  fill_in(tab, "Most entries", "3")
}

test "three entries for Comeback change the whole page, until that's undone" {
  tab = open_page()
  expect not tab.is_visible(about_passes)
  repeat_comeback(tab)
  expect tab.is_visible("441 reached this card")
  expect tab.is_visible("These count every pass, so a member who enters again counts again.")
  tab.click("Done")

  expect headlines(tab) == with_repeats and tab.is_visible(about_passes)
  expect tab.texts(css(".campaign.tone-1 span"))
    == ["260 entered", "441 entries", "12 waiting", "104 finished", "144 removed"]
  expect tab.count(css(".entry-count")) == 1
  expect tab.texts(css("#count-11-next")) == ["441"]

  tab.click("Undo")
  expect headlines(tab) == alone_headlines
  expect tab.count(css(".entry-count")) == 0 and not tab.is_visible(about_passes)
}

test "nobody enters Comeback twice once it starts when they join" {
  tab = open_with(repeating_comeback())
  tab.click(css("#card-11-face"))
  tab.type("Starts when a member", "Joins")
  tab.click("Done")
  expect tab.texts(css("#count-1-next, #count-11-next")) == ["126", "126"]
  expect tab.count(css(".entry-count")) == 0 and not tab.is_visible(about_passes)
}

const with_evening_welcome: List<Text> = ["53", "43", "1,327", "281", "77"]

fn welcome_at_five(tab: BrowserTab) {
  tab.click(css("#card-2-face"))
  tab.type("Send at", "17:00")
}

test "welcoming at 17:00 changes the whole page, until that's undone or set to any time" {
  tab = open_page()
  welcome_at_five(tab)
  expect tab.texts(css(".step time")) == ["17:00"] and tab.has_text(css("#card-2"), "17:00")
  expect tab.texts(css(".figures li"))[3..]
    == ["126 sent on time", "0 sent after a delay", "0 dropped"]
  expect headlines(tab) == with_evening_welcome

  if each(true, false) { tab.click("Undo") } else { tab.type("Send at", "Any time") }
  expect headlines(tab) == alone_headlines
  expect tab.count(css(".step time")) == 0 and tab.value("Send at") == ""
}

test "a campaign's entries and a message's time each last through a reload, and a download" {
  tab = open_page()
  (changed, figures) =
    each((repeating_comeback(), with_repeats), (evening_welcome(), with_evening_welcome))
  is_timed = changed == evening_welcome()
  if is_timed { welcome_at_five(tab) } else { repeat_comeback(tab) }
  tab.reload()
  expect headlines(tab) == figures
  if is_timed { expect tab.texts(css("#card-2 time")) == ["17:00"] }

  tab.click("Download this plan")
  other = open_tab("/", browser: "another")
  expect headlines(other) == alone_headlines
  upload(other, "mine.json", tab.downloads()[0].body)
  expect headlines(other) == figures and saved_plan(other) == changed
}

test "on a phone, nothing overflows, and cards and inboxes open in sheets" {
  tab = open_tab("/")
  tab.resize(390, 800)
  expect not tab.overflows_horizontally(css("html")) and not tab.overflows_horizontally(css("main"))

  tab.tap(css("#card-2-face"))
  tab.type("Subject", "Hello")
  tab.tap("Done")
  expect tab.texts(css("#card-2 strong")) == ["Hello"]

  tab.click(css("#face-0"))
  expect tab.texts(css("dialog .who h2")) == [members[0].name]
  tab.press("escape")
  expect tab.count(css("dialog")) == 0
}

test "a subject that's still being typed is kept when a finger taps outside its editor" {
  tab = open_page(width: each(390, 1440))
  tab.tap(css("#card-2-face"))
  tab.type("Subject", "Hello")
  if tab.count(css("dialog")) > 0 {
    tab.finger_down(css("dialog"), 5.0, -20.0)
  } else {
    tab.finger_down(css("#canvas"), 45.0, 45.0)
  }

  tab.finger_up()
  expect not tab.is_visible("Done")
  expect tab.texts(css("#card-2 strong")) == ["Hello"]
}

test "text that's still being typed is kept when a tablet is turned either way or the page is left" {
  set_time_limit(240s)
  (field, typed, wanted) =
    each(("Subject", "Hello", send("Hello")), ("Hold for at most", "5", send("Hi", patience: 120)))
  (width, height) = each((1180, 820), (820, 1180))
  tab = open_with(plan_of([[send("Hi")]]))
  tab.resize(width, height)
  tab.click(css("#card-10-face"))
  tab.type(field, typed)
  if each(true, false) { tab.resize(height, width) } else { tab.reload() }
  wait(100ms)
  expect saved_plan(tab).card(10).step == wanted
}

test "random use doesn't break the page" {
  set_time_limit(240s)
  tab = open_page(width: each(390, 1440))
  tab.click(css("#card-11-face"))
  tab.run_random_steps(50)
}
