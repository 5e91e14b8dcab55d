// What each wire's label says, and where it goes. A label is a wire's number, or an end flag.
import ../rules/plan { Card, Outlet, Plan }
import ./geometry { Area, Curve, area_around, inlet_spot, outlet_spot, stub }

const label_height = 20

pub data Wire { key outlet: Outlet, curve: Curve, is_stub: Bool, answer: Text }

pub fn wires_of(plan: Plan) -> List<Wire> {
  plan.cards.flat_map(card => card.outlets().map(outlet => wire_from(plan, card, outlet)))
}

fn wire_from(plan: Plan, card: Card, outlet: Outlet) -> Wire {
  from = outlet_spot(card, outlet.branch)
  curve = card.target(outlet.branch).map(id => Curve { from, to: inlet_spot(plan.card(id)) })
  Wire {
    outlet,
    curve: curve else stub(from),
    is_stub: curve is none,
    answer: card.answer(outlet.branch),
  }
}

pub fn Wire.label(self, passed: Int) -> Text {
  figure = passed.with_commas()
  if @answer != "" { "{@answer} {figure}" } else if @is_stub { "{figure} finished" } else { figure }
}

// This allows for a wide font, and for the padding and the flag in wires.css. It always has room
// for three digits, so that labels stay put as their counts grow in a replay.
fn Wire.label_width(self, passed: Int) -> Int {
  text = @label(max(passed, 100))
  text.bytes.sum(letter => if letter.is_digit() { 8 } else { 7 }) + if @is_stub { 31 } else { 18 }
}

// The room that each wire's label gets.
pub fn place(plan: Plan, passed: fn(Outlet) -> Int) -> Map<Outlet, Area> {
  // Every wire has a label, and no label covers any part of another.
  claim every wire in wires_of(plan) { result.has(wire.outlet) }
  claim every outlet, area in result {
    every other, other_area in result { outlet == other or not area.overlaps(other_area) }
  }

  var areas = Map<Outlet, Area>()
  for wire in wires_of(plan) {
    spot = if wire.is_stub { wire.curve.to } else { wire.curve.middle() }
    areas[wire.outlet] = area_around(spot, wire.label_width(passed(wire.outlet)), label_height)
  }

  areas
}
