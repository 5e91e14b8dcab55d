// The shapes of wires, in the canvas's own units.
import ../rules/layout { card_height, card_width }
import ../rules/plan { Branch, Card, Spot, extent }

// An outlet that has no wire ends in a stub of this length.
const stub_length = 20

pub data Curve { from: Spot, to: Spot }

pub fn outlet_spot(card: Card, branch: Branch) -> Spot {
  quarters = if card.step is not :condition(_) { 2 } else if branch == :next { 1 } else { 3 }
  card.spot.shifted(card_width * quarters / 4, card_height)
}

pub fn inlet_spot(card: Card) -> Spot { card.spot.shifted(card_width / 2, 0) }

pub fn stub(from: Spot) -> Curve { Curve { from, to: from.shifted(0, stub_length) } }

// A wire that has to run upward swings wide, so that it still arrives from above.
fn Curve.bend(self) -> Int {
  drop = @to.y - @from.y
  if drop > 0 { drop / 2 } else { 60 - drop / 4 }
}

pub fn Curve.path(self) -> Text {
  bend = @bend()
  "M{@from.x} {@from.y} C{@from.x} {@from.y + bend} {@to.x} {@to.y - bend} {@to.x} {@to.y}"
}

// This is rough, but never less than the real length.
pub fn Curve.length(self) -> Int {
  (@to.x - @from.x).abs() + 2 * @bend() + (@to.y - @from.y - 2 * @bend()).abs()
}

// The point on the path, from 0.0 at its start to 1.0 at its end.
pub fn Curve.point(self, along: F64) -> Spot {
  eased = along * along * (3.0 - 2.0 * along)
  swing = 3.0 * along * (1.0 - along) * (1.0 - 2.0 * along)
  x = F64(@from.x) + eased * F64(@to.x - @from.x)
  y = F64(@from.y) + eased * F64(@to.y - @from.y) + swing * F64(@bend())
  Spot { x: x.to_int_clamped(-extent, extent), y: y.to_int_clamped(-extent, extent) }
}

pub data Area { left: Int, top: Int, width: Int, height: Int }

pub fn area_around(center: Spot, width: Int, height: Int) -> Area {
  Area { left: center.x - width / 2, top: center.y - height / 2, width, height }
}

// A card, and enough room to grab each of its dots.
pub fn areas_of(card: Card) -> List<Area> {
  face = Area { left: card.spot.x, top: card.spot.y, width: card_width, height: card_height }
  [face] + card.outlets().map(outlet => area_around(outlet_spot(card, outlet.branch), 36, 14))
}

pub fn Area.center(self) -> (Int, Int) { (@left + @width / 2, @top + @height / 2) }

// One is wholly to the side of the other, or wholly above it.
pub spec fn Area.is_apart_from(self, other: Area) -> Bool {
  max(@left, other.left) >= min(@left + @width, other.left + other.width)
    or max(@top, other.top) >= min(@top + @height, other.top + other.height)
}

pub fn Area.overlaps(self, other: Area) -> Bool {
  @left < other.left + other.width
    and other.left < @left + @width
    and @top < other.top + other.height
    and other.top < @top + @height
}
