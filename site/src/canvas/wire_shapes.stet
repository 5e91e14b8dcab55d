// A plan's wires and their shapes, in the canvas's own units. wires.stet draws them.
import ../rules/layout { card_height, card_width }
import ../rules/plan { Branch, Card, Outlet, Plan, Spot, extent }

// An outlet that has no wire ends in a stub of this length.
const stub_length = 20

pub data Curve { from: Spot, to: Spot }

pub fn outlet_spot(card: Card, branch: Branch) -> Spot {
  quarters = if card.step is not :condition(_) { 2 } else if branch == :next { 1 } else { 3 }
  card.spot.shifted(card_width * quarters / 4, card_height)
}

fn inlet_spot(card: Card) -> Spot { card.spot.shifted(card_width / 2, 0) }

fn stub(from: Spot) -> Curve { Curve { from, to: from.shifted(0, stub_length) } }

// A wire that has to run upward swings wide, so that it still arrives from above.
fn Curve.bend(self) -> Int {
  drop = @to.y - @from.y
  if drop > 0 { drop / 2 } else { 60 - drop / 4 }
}

pub fn Curve.path(self) -> Text {
  bend = @bend()
  "M{@from.x} {@from.y} C{@from.x} {@from.y + bend} {@to.x} {@to.y - bend} {@to.x} {@to.y}"
}

// This is rough, but never less than the real length.
pub fn Curve.length(self) -> Int {
  (@to.x - @from.x).abs() + 2 * @bend() + (@to.y - @from.y - 2 * @bend()).abs()
}

// The point on the path, from 0.0 at its start to 1.0 at its end.
pub fn Curve.point(self, along: F64) -> Spot {
  eased = along * along * (3.0 - 2.0 * along)
  swing = 3.0 * along * (1.0 - along) * (1.0 - 2.0 * along)
  x = F64(@from.x) + eased * F64(@to.x - @from.x)
  y = F64(@from.y) + eased * F64(@to.y - @from.y) + swing * F64(@bend())
  Spot { x: x.to_int_clamped(-extent, extent), y: y.to_int_clamped(-extent, extent) }
}

pub data Wire { key outlet: Outlet, curve: Curve, is_stub: Bool, answer: Text }

pub fn wires_of(plan: Plan) -> List<Wire> {
  plan.cards.flat_map(card => card.outlets().map(outlet => wire_from(plan, card, outlet)))
}

fn wire_from(plan: Plan, card: Card, outlet: Outlet) -> Wire {
  from = outlet_spot(card, outlet.branch)
  curve = card.target(outlet.branch).map(id => Curve { from, to: inlet_spot(plan.card(id)) })
  Wire {
    outlet,
    curve: curve else stub(from),
    is_stub: curve is none,
    answer: card.answer(outlet.branch),
  }
}
