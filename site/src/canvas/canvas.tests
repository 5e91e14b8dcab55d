import test_tabs { css }
import ../helpers { choose_and_replace, drag_to_bare_canvas, open_with, saved_plan }
import ../rules/fixtures { joiners, plan_of, send, when }
import ../rules/plan { Plan, Spot }

with test_tabs

// The trigger 10 leads to the wait 11. The message 20 isn't wired in.
fn unfinished() -> Plan { plan_of([[when(:joins), :wait(2)], [send("Hi")]]) }

test "a wire that's dragged to a card carries members there" {
  tab = open_with(unfinished())
  tab.drag(css("#card-11 .outlet"), css("#card-20"))
  expect saved_plan(tab).card(11).next == 20
  expect tab.texts(css("#count-20-next")) == ["{joiners.size} finished"]

  path = tab.attribute(css("#wire-11-next .line"), "d") else ""
  expect path.starts_with("M82 186 ") and path.ends_with(" 322 0")
}

test "a wire that would loop, or enter a trigger, is refused with a reason" {
  start = plan_of([[when(:joins), :wait(2), send("Hi")]])
  tab = open_with(start)
  tab.drag(css("#card-12 .outlet"), css("#card-11"))
  expect tab.is_visible("That wire would send members round in a circle.")
  tab.drag(css("#card-12 .outlet"), css("#card-10"))
  expect tab.is_visible("A trigger starts a campaign, so no wire can lead into one.")
  expect saved_plan(tab) == start and tab.is_disabled("Undo")
}

test "a wire that's dropped on the bare canvas offers a new card, which one Undo removes" {
  tab = open_with(unfinished())
  drag_to_bare_canvas(tab, "#card-11 .outlet")
  expect tab.texts(css(".accepts strong")) == ["Hi"]
  tab.pointer_up()
  tab.click("Add a message here")
  expect tab.value("Subject") == "New message"
  expect tab.is_visible("{joiners.size} reached this card")
  tab.click("Undo")
  expect saved_plan(tab) == unfinished()
}

test "a wire's count opens a menu that inserts a card or cuts the wire" {
  tab = open_with(unfinished())
  tab.click(css("#count-10-next"))
  tab.click("Add a condition here")
  expect saved_plan(tab).card(10).next == 1 and saved_plan(tab).card(1).next == 11
  tab.click(css("#card-10 .outlet"))
  tab.click("Cut this wire")
  expect tab.texts(css("#count-10-next")) == ["{joiners.size} finished"]
}

test "a wire's menu adds nothing once Undo has taken that wire away" {
  start = plan_of([[when(:joins), :wait(2), send("Hi")]])
  tab = open_with(start)
  choose_and_replace(tab, "Designed together")  // There card 12 is a condition, and not a message.
  tab.click(css("#count-12-otherwise"))
  tab.press("ctrl+z")
  tab.click("Add a wait here")
  expect saved_plan(tab) == start
}

test "a dragged card stays where it's dropped" {
  tab = open_with(unfinished())
  drag_to_bare_canvas(tab, "#card-20")
  tab.pointer_up()
  (frame, card) = (tab.bounding_box(css("#canvas")), tab.bounding_box(css("#card-20")))
  expect (card.x + card.width / 2.0 - frame.x - 400.0).abs() < 2.0
  expect (card.y + card.height / 2.0 - frame.y - 500.0).abs() < 2.0
  tab.click("Undo")
  expect saved_plan(tab) == unfinished() and tab.is_disabled("Undo")
}

test "a drag that the browser interrupts changes nothing" {
  tab = open_with(unfinished())
  before = tab.bounding_box(css("#card-20"))
  tab.finger_down(css("#card-20"), 20.0, 20.0)
  tab.finger_move(css("#canvas"), 400.0, 500.0)
  expect tab.bounding_box(css("#card-20")) != before
  tab.cancel_touch()
  expect tab.bounding_box(css("#card-20")) == before and tab.is_disabled("Undo")
}

test "dragging the backdrop pans the view" {
  tab = open_with(unfinished())
  before = tab.bounding_box(css("#card-20"))
  tab.point_at(css("#canvas"), 100.0, 500.0)
  tab.pointer_down()
  tab.point_at(css("#canvas"), 130.0, 550.0)
  tab.pointer_up()
  after = tab.bounding_box(css("#card-20"))
  expect ((after.x - before.x).round(), (after.y - before.y).round()) == (30.0, 50.0)
}

test "a campaign can be built from nothing" {
  tab = open_with(plan_of([]))
  expect tab.is_visible(css(".invitation"))
  tab.click("Add a trigger")
  tab.type("Starts when a member", "Joins")
  tab.click("Add a message")
  tab.drag(css("#card-1 .outlet"), css("#card-2"))
  expect tab.texts(css(".total")) == ["{joiners.size}", "0", "0"]

  tab.click("Tidy up")
  expect saved_plan(tab).cards.map(card => (card.spot.x, card.spot.y)) == [(0, 0), (0, 104)]
}

test "Escape cancels a drag" {
  tab = open_with(unfinished())
  drag_to_bare_canvas(tab, each("#card-20", "#card-11 .outlet"))
  tab.press("escape")
  tab.pointer_up()
  expect tab.is_disabled("Undo") and not tab.is_visible("Add a message here")
}

test "a card can be deleted by a key in the middle of a drag, and brought back by another" {
  tab = open_with(unfinished())
  tab.click(css("#card-11-face"))
  drag_to_bare_canvas(tab, each("#card-11", "#card-11 .outlet"))
  tab.press("delete")
  tab.pointer_up()
  expect tab.count(css(".step")) == 2 and tab.count(css(".accepts")) == 0
  tab.press("ctrl+z")
  expect saved_plan(tab) == unfinished()
  expect tab.bounding_box(css("#card-11")).x == tab.bounding_box(css("#card-10")).x
}

test "a press on a card or a dot works straight after typing, which it saves" {
  tab = open_with(unfinished())
  tab.click(css("#card-20-face"))
  tab.type("Subject", "Hello")
  if each(true, false) {
    drag_to_bare_canvas(tab, "#card-10")
    tab.pointer_up()
    expect saved_plan(tab).card(10).spot != unfinished().card(10).spot
  } else {
    tab.drag(css("#card-11 .outlet"), css("#card-20"))
    expect saved_plan(tab).card(11).next == 20
  }

  expect saved_plan(tab).card(20).step == send("Hello")
}

test "dragging a card isn't a click, which in a narrow window would cover the canvas" {
  tab = open_with(unfinished())
  tab.resize(1000, 800)
  drag_to_bare_canvas(tab, "#card-20")
  tab.pointer_up()
  expect saved_plan(tab) != unfinished() and tab.count(css("dialog")) == 0

  if each(true, false) { tab.click(css("#card-20-face")) } else { tab.press("enter") }
  expect tab.count(css("dialog")) == 1
}

test "a click that wobbles is still a click, however far out the view is" {
  tab = open_with(unfinished())
  for _ in 0..7 { tab.click("Zoom out") }
  tab.point_at(css("#card-20"), 8.0, 5.0)
  tab.pointer_down()
  tab.point_at(css("#card-20"), 12.0, 5.0)
  tab.pointer_up()
  expect tab.value("Subject") == "Hi" and tab.is_disabled("Undo")
}

test "Backspace in a field leaves the card alone" {
  tab = open_with(unfinished())
  tab.click(css("#card-20-face"))
  tab.press_in("Subject", "backspace")
  expect tab.count(css(".step")) == 3
}

test "the view zooms, and comes back to a card that gets the focus" {
  tab = open_with(unfinished())
  before = tab.bounding_box(css("#card-20"))
  tab.click("Zoom in")
  expect tab.bounding_box(css("#card-20")).width > before.width
  for _ in 0..10 { tab.press_in(css("#canvas"), "down") }
  expect not tab.bounding_box(css("#card-20")).overlaps(tab.bounding_box(css("#canvas")))
  tab.focus(css("#card-20-face"))
  expect tab.bounding_box(css("#card-20")).overlaps(tab.bounding_box(css("#canvas")))
  tab.click("Show everything")
  expect tab.bounding_box(css("#card-20")) == before
}

test "a wire is as thick as the share of members who passed" {
  tab = open_with(unfinished())
  widths = ["#wire-10-next", "#wire-20-next"].map(wire => {
    tab.attribute(css("{wire} .line"), "stroke-width")?.to_float() else 0.0
  })

  expect widths[1] == 1.5
  expect ((widths[0] - widths[1]) / 24.0 * 300.0).round() == F64(joiners.size)
}

test "Show everything shows every card, however far apart they are" {
  set_time_limit(120s)
  var start = unfinished()
  start.cards[2].spot = each(Spot { x: 5000 }, Spot { y: 4000 }, Spot { x: -30_000, y: -900 })
  tab = open_with(start)
  tab.resize(each(390, 1440), 900)
  tab.click("Show everything")
  frame = tab.bounding_box(css("#canvas"))
  for box in tab.bounding_boxes(css(".step")) {
    expect frame.x <= box.x and box.x + box.width <= frame.x + frame.width
    expect frame.y <= box.y and box.y + box.height <= frame.y + frame.height
  }

  // Panning from there doesn't jump to another zoom.
  width = tab.bounding_box(css("#card-10")).width
  tab.press_in(css("#canvas"), "down")
  expect (tab.bounding_box(css("#card-10")).width - width).abs() < 0.01
}

test "the arrows move the card that has the focus, and a long press is a single step to undo" {
  (key, right, down) = each(("left", -1, 0), ("right", 1, 0), ("up", 0, -1), ("down", 0, 1))
  tab = open_with(unfinished())
  other = tab.bounding_box(css("#card-10"))
  tab.focus(css("#card-20-face"))
  tab.key_down(key)
  for _ in 0..2 { tab.key_repeat(key) }
  tab.key_up(key)
  expect saved_plan(tab).card(20).spot == Spot { x: 240 + 39 * right, y: 39 * down }
  expect tab.bounding_box(css("#card-10")) == other
  tab.press("ctrl+z")
  expect saved_plan(tab) == unfinished() and tab.is_disabled("Undo")
}

test "Tab brings each card and each wire's count into view" {
  var start = unfinished()
  start.cards[2].spot = Spot { x: 3000, y: 2000 }
  tab = open_with(start)
  for _ in 0..7 { tab.click("Zoom in") }
  tab.focus(css("#canvas"))
  for _ in 0..6 {
    tab.press("tab")
    expect tab.bounding_box(css(".world :focus")).overlaps(tab.bounding_box(css("#canvas")))
  }
}
