// What each wire's label says, and where it goes. A label is a wire's number, or an end flag.
import ../rules/area { Area, area_around }
import ../rules/layout { card_area }
import ../rules/plan { Card, Outlet, Plan, Spot }
import ./wire_shapes { Wire, outlet_spot, wires_of }

// A label's room follows `.count` in wires.css, with a unit to spare on each side.
const label_height = 20  // The line's height and the borders.
const label_padding = 9  // The padding and the border on one side.
const flag_width = 13    // The icon and the gap before it.

// These allow for a wide font, at the size and weight of `.count`.
const digit_width = 8
const letter_width = 7

// Labels keep clear of `.outlet` in step_card.css, so that it can be grabbed. That's its whole
// width, but only the height of the dot that's drawn, with a unit to spare above and below.
const outlet_width = 36
const outlet_height = 14

// How far apart the places are that a label tries along its wire.
const stride = 4

// How a label may sit off its wire and still touch it, in quarters of its width and its height.
const shifts = [(0, 0), (1, 0), (-1, 0), (0, 2), (0, -2), (2, 0), (-2, 0)]

pub fn label_text(wire: Wire, passed: Int) -> Text {
  figure = passed.with_commas()
  if wire.answer != "" {
    "{wire.answer} {figure}"
  } else if wire.is_stub {
    "{figure} finished"
  } else {
    figure
  }
}

// There's always room for three digits, so that labels stay put as their counts grow in a replay.
fn label_width(wire: Wire, passed: Int) -> Int {
  text = label_text(wire, max(passed, 100))
  text_width = text.bytes.sum(letter => if letter.is_digit() { digit_width } else { letter_width })
  text_width + 2 * label_padding + if wire.is_stub { flag_width } else { 0 }
}

// What a label shouldn't cover of a card.
fn areas_of(card: Card) -> List<Area> {
  outlets = card.outlets().map(outlet => outlet_spot(card, outlet.branch))
  [card_area(card.spot)] + outlets.map(spot => area_around(spot, outlet_width, outlet_height))
}

// The room that each wire's label gets.
pub fn place(plan: Plan, passed: fn(Outlet) -> Int) -> Map<Outlet, Area> {
  // Every wire has room for a label, and no label covers any part of another.
  claim every wire in wires_of(plan) { result.has(wire.outlet) }
  claim every _, area in result { area.width > 0 and area.height == label_height }
  claim every outlet, area in result {
    every other, other_area in result { outlet == other or area.is_apart_from(other_area) }
  }

  cards = plan.cards.flat_map(areas_of)
  var areas = Map<Outlet, Area>()

  // The shortest wires choose first, since they have the fewest places to choose from.
  for wire in wires_of(plan).sorted_by(wire => wire.curve.length()) {
    areas[wire.outlet] = choose_room(wire, passed(wire.outlet), areas.values(), cards)
  }

  areas
}

// A label covers a card only if it must, and leaves its wire only if other labels have filled that.
fn choose_room(wire: Wire, passed: Int, taken: [Area], cards: [Area]) -> Area {
  claim every other in taken { result.is_apart_from(other) }
  claim result.width == label_width(wire, passed) and result.height == label_height

  width = label_width(wire, passed)
  find_room(wire, width, area => is_clear(area, cards) and is_clear(area, taken))
    else find_room(wire, width, area => is_clear(area, taken))
    else first_room_below(area_around(anchor(wire, 0.5), width, label_height), taken)
}

fn is_clear(area: Area, others: [Area]) -> Bool { not others.any(other => other.overlaps(area)) }

// An end flag belongs at the tip of its stub.
fn anchor(wire: Wire, along: F64) -> Spot {
  if wire.is_stub { wire.curve.to } else { wire.curve.point(along) }
}

// Tries the wire from its middle outward, and then again with each shift.
fn find_room(wire: Wire, width: Int, is_free: pure fn(Area) -> Bool) -> Area? {
  claim if result is some(area) {
    is_free(area) and area.width == width and area.height == label_height
  }

  steps = if wire.is_stub { 1 } else { wire.curve.length() / (2 * stride) + 1 }
  for (right, down) in shifts {
    for step in 0..steps {
      offset = 0.5 * F64(step) / F64(steps)
      for along in [0.5 - offset, 0.5 + offset] {
        center = anchor(wire, along).shifted(right * width / 4, down * label_height / 4)
        area = area_around(center, width, label_height)
        if is_free(area) { return area }
      }
    }
  }

  none
}

fn first_room_below(start: Area, taken: [Area]) -> Area {
  claim every other in taken { result.is_apart_from(other) }
  claim result == Area { ..start, top: result.top }

  var area = start
  while taken.first_where(other => other.overlaps(area)) is some(other) {
    area.top = other.top + other.height
  }

  area
}
