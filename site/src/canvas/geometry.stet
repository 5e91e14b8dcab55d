// The shapes of wires, in the canvas's own units.
import ../rules/layout { card_height, card_width }
import ../rules/plan { Branch, Card, Spot }

// An outlet that has no wire ends in a stub of this length.
const stub_length = 20

pub data Curve { from: Spot, to: Spot }

pub fn outlet_spot(card: Card, branch: Branch) -> Spot {
  quarters = if card.step is not :condition(_) { 2 } else if branch == :next { 1 } else { 3 }
  card.spot.shifted(card_width * quarters / 4, card_height)
}

pub fn inlet_spot(card: Card) -> Spot { card.spot.shifted(card_width / 2, 0) }

pub fn stub(from: Spot) -> Curve { Curve { from, to: from.shifted(0, stub_length) } }

pub fn Curve.path(self) -> Text {
  drop = @to.y - @from.y

  // A wire that has to run upward swings wide, so that it still arrives from above.
  bend = if drop > 0 { drop / 2 } else { 60 - drop / 4 }
  "M{@from.x} {@from.y} C{@from.x} {@from.y + bend} {@to.x} {@to.y - bend} {@to.x} {@to.y}"
}

pub fn Curve.middle(self) -> Spot { @from.shifted((@to.x - @from.x) / 2, (@to.y - @from.y) / 2) }

pub data Area { left: Int, top: Int, width: Int, height: Int }

pub fn area_around(center: Spot, width: Int, height: Int) -> Area {
  Area { left: center.x - width / 2, top: center.y - height / 2, width, height }
}

pub fn Area.center(self) -> (Int, Int) { (@left + @width / 2, @top + @height / 2) }

pub fn Area.overlaps(self, other: Area) -> Bool {
  @left < other.left + other.width
    and other.left < @left + @width
    and @top < other.top + other.height
    and other.top < @top + @height
}
