// What each wire's label says, and where it goes. A label is a wire's number, or an end flag.
import ../rules/plan { Card, Outlet, Plan, Spot }
import ./geometry { Area, Curve, area_around, areas_of, inlet_spot, outlet_spot, stub }

const label_height = 20

// How far apart the places are that a label tries along its wire.
const stride = 4

// How a label may sit off its wire and still touch it, in quarters of its width and its height.
const shifts = [(0, 0), (1, 0), (-1, 0), (0, 2), (0, -2), (2, 0), (-2, 0)]

pub data Wire { key outlet: Outlet, curve: Curve, is_stub: Bool, answer: Text }

pub fn wires_of(plan: Plan) -> List<Wire> {
  plan.cards.flat_map(card => card.outlets().map(outlet => wire_from(plan, card, outlet)))
}

fn wire_from(plan: Plan, card: Card, outlet: Outlet) -> Wire {
  from = outlet_spot(card, outlet.branch)
  curve = card.target(outlet.branch).map(id => Curve { from, to: inlet_spot(plan.card(id)) })
  Wire {
    outlet,
    curve: curve else stub(from),
    is_stub: curve is none,
    answer: card.answer(outlet.branch),
  }
}

pub fn Wire.label(self, passed: Int) -> Text {
  figure = passed.with_commas()
  if @answer != "" { "{@answer} {figure}" } else if @is_stub { "{figure} finished" } else { figure }
}

// This allows for a wide font, and for the padding and the flag in wires.css. It always has room
// for three digits, so that labels stay put as their counts grow in a replay.
fn Wire.label_width(self, passed: Int) -> Int {
  text = @label(max(passed, 100))
  text.bytes.sum(letter => if letter.is_digit() { 8 } else { 7 }) + if @is_stub { 31 } else { 18 }
}

// The room that each wire's label gets.
pub fn place(plan: Plan, passed: fn(Outlet) -> Int) -> Map<Outlet, Area> {
  // Every wire has room for a label, and no label covers any part of another.
  claim every wire in wires_of(plan) { result.has(wire.outlet) }
  claim every _, area in result { area.width > 0 and area.height == label_height }
  claim every outlet, area in result {
    every other, other_area in result { outlet == other or area.is_apart_from(other_area) }
  }

  cards = plan.cards.flat_map(areas_of)
  var areas = Map<Outlet, Area>()

  // The shortest wires choose first, since they have the fewest places to choose from.
  for wire in wires_of(plan).sorted_by(wire => wire.curve.length()) {
    areas[wire.outlet] = wire.choose_room(passed(wire.outlet), areas.values(), cards)
  }

  areas
}

// A label covers a card only if it must, and leaves its wire only if other labels have filled that.
fn Wire.choose_room(self, passed: Int, taken: [Area], cards: [Area]) -> Area {
  claim every other in taken { result.is_apart_from(other) }
  claim result.width == @label_width(passed) and result.height == label_height

  width = @label_width(passed)
  @find_room(width, area => is_clear(area, cards) and is_clear(area, taken))
    else @find_room(width, area => is_clear(area, taken))
    else first_room_below(area_around(@point(0.5), width, label_height), taken)
}

fn is_clear(area: Area, others: [Area]) -> Bool { not others.any(other => other.overlaps(area)) }

// An end flag belongs at the tip of its stub.
fn Wire.point(self, along: F64) -> Spot {
  if @is_stub { @curve.to } else { @curve.point(along) }
}

// Tries the wire from its middle outward, and then again with each shift.
fn Wire.find_room(self, width: Int, is_free: pure fn(Area) -> Bool) -> Area? {
  claim if result is some(area) {
    is_free(area) and area.width == width and area.height == label_height
  }

  steps = if @is_stub { 1 } else { @curve.length() / (2 * stride) + 1 }
  for (right, down) in shifts {
    for step in 0..steps {
      offset = 0.5 * F64(step) / F64(steps)
      for along in [0.5 - offset, 0.5 + offset] {
        center = @point(along).shifted(right * width / 4, down * label_height / 4)
        area = area_around(center, width, label_height)
        if is_free(area) { return area }
      }
    }
  }

  none
}

fn first_room_below(start: Area, taken: [Area]) -> Area {
  claim every other in taken { result.is_apart_from(other) }
  claim result == Area { ..start, top: result.top }

  var area = start
  while taken.first_where(other => other.overlaps(area)) is some(other) {
    area.top = other.top + other.height
  }

  area
}
