// Where cards go on the canvas. A card's spot is its top left corner.
import ./area { Area }
import ./plan { Plan, Spot, no_new_wire_means_no_new_loop }

pub const card_width = 164
pub const card_height = 66
pub const column_pitch = card_width + 14
pub const row_pitch = card_height + 38

const snap_distance = 8

// The rows of one campaign. A none keeps a gap for a wire that passes through that row.
data Lane { rows: List<List<Int?>> = [] }

// Sets the campaigns side by side in order of priority, with every wire running downward. Cards
// that no trigger reaches come last.
pub fn tidy(edit plan: Plan) {
  claim if (old plan).is_well_formed() { plan.is_well_formed() } by {
    no_new_wire_means_no_new_loop(old plan, plan)
  }

  depths = depths_of(plan)
  starts = plan.cards
    .filter(card => depths.get(card.id) == 0)
    .sorted_by(card => card.step is not :trigger(_))

  var placed = Set<Int>(), spots = Map<Int, Spot>(), left = 0
  for start in starts {
    var lane = Lane {}
    lane.gather(plan, depths, start.id, edit placed)
    width = lane.rows.map(row => row.size).max() else 0
    for depth, row in lane.rows {
      indent = (width - row.size) * column_pitch / 2
      for column, place in row {
        id = place else continue
        spots[id] = Spot {}.shifted(left + indent + column * column_pitch, depth * row_pitch)
      }
    }

    left += width * column_pitch
  }

  for edit card in plan.cards { card.spot = spots.get(card.id) else card.spot }
}

fn Lane.gather(edit self, plan: Plan, depths: Map<Int, Int>, id: Int, edit placed: Set<Int>) {
  if placed.has(id) { return }

  depth = depths.get(id) else 0
  placed.add(id)
  @add(depth, id)
  for target in plan.card(id).targets() {
    for between in depth + 1..(depths.get(target) else 0) { @add(between, none) }
    @gather(plan, depths, target, edit placed)
  }
}

fn Lane.add(edit self, depth: Int, place: Int?) {
  while @rows.size <= depth { @rows.push([]) }
  @rows[depth].push(place)
}

// For each card, the number of wires on the longest way to it.
fn depths_of(plan: Plan) -> Map<Int, Int> {
  var depths = Map.of(plan.cards, card => (card.id, 0))
  for _ in plan.cards {
    for card in plan.cards {
      below = (depths.get(card.id) else 0) + 1
      for target in card.targets() { depths[target] = max(depths.get(target) else 0, below) }
    }
  }

  depths
}

pub fn card_area(spot: Spot) -> Area {
  Area { left: spot.x, top: spot.y, width: card_width, height: card_height }
}

pub fn overlap(a: Spot, b: Spot) -> Bool { card_area(a).overlaps(card_area(b)) }

// Draws a dragged card into line with any other that it's nearly level with, or nearly under.
pub fn lined_up(plan: Plan, id: Int, spot: Spot) -> Spot {
  others = plan.cards.filter(card => card.id != id).map(card => card.spot)
  Spot {
    x: others.first_where(other => (other.x - spot.x).abs() <= snap_distance)?.x else spot.x,
    y: others.first_where(other => (other.y - spot.y).abs() <= snap_distance)?.y else spot.y,
  }
}
