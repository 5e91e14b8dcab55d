import test_tabs { BrowserTab, css, role }
import ./helpers {
  alone_headlines, choose, drag_to_bare_canvas, headlines, open_page, open_with, save_unheard,
  saved_plan,
}
import ./rules/fixtures { plan_of, send, when }
import ./rules/plan { Plan }

with test_tabs

fn press_both(tab: BrowserTab) {
  tab.press("delete")
  tab.press("backspace")
}

test "Delete leaves a card alone from a menu or Members, and says so when it does remove one" {
  set_time_limit(120s)
  tab = open_page()
  tab.click(css("#card-12-face"))
  for menu in [css("#count-22-next"), role(:button, "Examples")] {
    tab.click(menu)
    press_both(tab)
    expect headlines(tab) == alone_headlines
    tab.press("escape")
  }

  tab.click(role(:tab, "Members"))
  press_both(tab)
  expect headlines(tab) == alone_headlines

  tab.click(role(:tab, "Canvas"))
  tab.click(css("#card-12-face"))
  tab.press("delete")
  expect tab.is_visible("Deleted “We miss you”. Undo brings it back.")
  expect headlines(tab) == ["74", "45", "1,154", "251", "3"]
  tab.click("Undo")
  expect headlines(tab) == alone_headlines
}

fn small() -> Plan { plan_of([[when(:joins), :wait(2), send("Hi")]]) }

// What the marketer may go on to once they've clicked a card.
table Activity      | is_on_the_canvas: Bool {
  nothing           | true
  zooming           | true
  closed_menu       | true
  answered_question | true
  back_from_members | true
  wire_menu         | false
  dot_menu          | false
  dropped_wire_menu | false
  examples_menu     | false
  question          | false
  members           | false
  members_filter    | false
}

fn Activity.start(self, tab: BrowserTab) {
  match self {
    :nothing => {}
    :zooming => tab.click("Zoom in")
    :closed_menu => {
      tab.click("Examples")
      tab.press("escape")
    }
    :answered_question => {
      choose(tab, "Empty canvas")
      tab.click("Keep mine")
    }
    :back_from_members => for label in ["Members", "Canvas"] { tab.click(role(:tab, label)) }
    :wire_menu => tab.click(css("#count-10-next"))
    :dot_menu => tab.click(css("#card-10 .outlet"))
    :dropped_wire_menu => {
      drag_to_bare_canvas(tab, "#card-10 .outlet", x: 100.0)
      tab.pointer_up()
    }
    :examples_menu => tab.click("Examples")
    :question => choose(tab, "Empty canvas")
    :members => tab.click(role(:tab, "Members"))
    :members_filter => for target in [role(:tab, "Members"), "Filter by Outcome"] {
      tab.click(target)
    }
  }
}

test "Delete or Backspace removes a card only from the canvas with nothing open, and says so" {
  set_time_limit(120s)
  activity = Activity.all[each(0..Activity.all.size)]
  tab = open_with(small())
  tab.click(css("#card-11-face"))
  activity.start(tab)
  tab.press(each("delete", "backspace"))

  expect tab.is_visible("Deleted “Wait 2 hours”. Undo brings it back.") == activity.is_on_the_canvas
  if activity.is_on_the_canvas {
    expect saved_plan(tab).cards.map(card => card.id) == [10, 12]
    tab.press("ctrl+z")
  }

  expect saved_plan(tab) == small()
}

test "no card is said to be deleted by the button, or if another tab's change refused it" {
  tab = open_with(small())
  tab.click(css("#card-11-face"))
  if each(true, false) {
    tab.click("Delete this card")
  } else {
    save_unheard(tab, plan_of([]))
    tab.press("delete")
  }

  expect tab.count(css("#card-11")) == 0 and not tab.has_text(css("body"), "Deleted")
}

test "deleting a trigger removes its campaign and leaves its cards loose, until that's undone" {
  tab = open_page()
  tab.click(css("#card-11-face"))
  tab.press("backspace")
  expect tab.is_visible("Deleted “Comeback”. Undo brings it back.")
  expect tab.texts(css(".campaign h3")) == ["1. Welcome", "2. Renewal"]
  expect tab.count(css(".step small", text: "Not wired to a trigger")) == 5
  expect headlines(tab) == ["0", "49", "917", "108", "0"]
  tab.click("Undo")
  expect headlines(tab) == alone_headlines
}
