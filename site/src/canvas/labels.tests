import random
import ../rules/editing
import ../rules/fixtures { plan_of, when }
import ../rules/layout { card_height, card_width, row_pitch }
import ../rules/plan { Spot }
import ../rules/random_fixtures { busy_plan }
import ../rules/samples { Sample }

// Whether the wire that's drawn comes within a pixel or two of this area.
fn touches(area: Area, wire: Wire) -> Bool {
  numbers = wire.curve.path().replace("M", "").replace("C", "").words().list()
  points = numbers.map(number => number.to_float() else panic("a path has only numbers"))
  for step in 0..=1000 {
    (t, u) = (F64(step) / 1000.0, 1.0 - F64(step) / 1000.0)
    [x, y] = [0, 1].map(i => {
      u * u * (u * points[i] + 3.0 * t * points[i + 2])
        + t * t * (3.0 * u * points[i + 4] + t * points[i + 6])
    }) else panic("a point has two numbers")

    if F64(area.left - 2) <= x <= F64(area.left + area.width + 2)
        and F64(area.top - 2) <= y <= F64(area.top + area.height + 2) {
      return true
    }
  }

  false
}

fn expect_apart(areas: Map<Outlet, Area>) {
  for _, area in areas { expect areas.count((_, other) => other.overlaps(area)) == 1 }
}

// "Show everything" leaves at least 12 units beside the cards, and a label's room has 9 of padding.
const margin = 12 + 9

// Each label is by its own wire, covers no other label and no card, and can be read when all the
// cards are in view.
fn expect_well_placed(plan: Plan, passed: Int) {
  areas = place(plan, _ => passed)
  expect_apart(areas)
  cards = plan.cards.map(card => {
    Area { left: card.spot.x, top: card.spot.y, width: card_width, height: card_height }
  })

  for wire in wires_of(plan) {
    area = areas[wire.outlet]
    expect touches(area, wire)
    expect not cards.any(card => card.overlaps(area))
    expect cards.any(card => card.left - margin <= area.left)
      and cards.any(card => area.left + area.width <= card.left + card_width + margin)
      and cards.any(card => card.top <= area.top)
      and cards.any(card => area.top + area.height <= card.top + row_pitch)
  }
}

// Every plan that comes of leading one wire to another card.
fn rewirings(start: Plan) -> List<Plan> {
  var plans = List<Plan>()
  for outlet in start.cards.flat_map(card => card.outlets()) {
    for card in start.cards {
      var plan = start
      editing.connect(edit plan, outlet, card.id)
      if plan != start { plans.push(plan) }
    }
  }

  plans
}

expect rewirings(Sample.alone.plan()).size == 360

test "every label is well placed after any one wire of an example is led elsewhere" {
  set_time_limit(120s)
  (is_tidied, passed) = (each(false, true), each(300, 3000))
  var plans = rewirings(each(Sample.alone, Sample.together).plan())
  for edit plan in plans {
    if is_tidied { layout.tidy(edit plan) }
    expect_well_placed(plan, passed)
  }
}

test "a label that has room is at the middle of its wire, or the end of its stub" {
  plan = each(Sample.alone, Sample.together).plan()
  areas = place(plan, _ => 300)
  for wire in wires_of(plan) {
    (from, to) = (wire.curve.from, wire.curve.to)
    (x, y) = areas[wire.outlet].center()
    if wire.is_stub {
      expect (x, y) == (to.x, to.y)
    } else if wire.outlet.card == 12 and wire.answer == "Yes" {
      // The middle of this one is too near "We miss you", so it's a little way up the wire.
      expect (x, y) == (to.x - 28, from.y + 59)
    } else {
      expect (2 * x - from.x - to.x).abs() <= 1 and (2 * y - from.y - to.y).abs() <= 1
    }
  }
}

fn scattered(seed: Int, spread: Int) -> Plan {
  var rng = random.new(seed), plan = busy_plan(seed)
  for edit card in plan.cards {
    card.spot = Spot {}.shifted(rng.below(spread), rng.below(spread))
  }

  plan
}

test "however closely cards are piled, no label covers another" {
  plan = scattered(each(0..20), each(1, 60, 300, 900))
  expect_apart(place(plan, outlet => 700 * outlet.card))
}

test "a label leaves its wire only when others have filled it, and then goes straight below" {
  var plan = plan_of(List.filled(5, [when(:joins)]))
  for edit card in plan.cards { card.spot = Spot {} }
  areas = place(plan, _ => 100)
  expect wires_of(plan).map(wire => areas[wire.outlet].center())
    == [(82, 86), (82, 106), (82, 126), (82, 146), (82, 166)]
}

test "labels are kept apart at the very edge of the canvas" {
  var plan = busy_plan(1)
  edge = each(-1_000_000, 1_000_000)
  for edit card in plan.cards { card.spot = Spot {}.shifted(edge, edge) }
  expect_apart(place(plan, _ => 0))
}
