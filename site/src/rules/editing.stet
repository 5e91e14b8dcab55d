// The changes that can be made to a plan's cards and wires. Each leaves a sound plan sound.
import extra/sortable/moves { Move }
import ./clock { day }
import ./layout { card_area, column_pitch, overlap, row_pitch }
import ./plan { Card, Outlet, Plan, Spot, Group, no_new_wire_means_no_new_loop }
import ./step { Hue, Kind, Message, Step, Trigger, hue_count }

part proofs/editing

pub table Refusal | text: Str {
  into_trigger    | "A trigger starts a campaign, so no wire can lead into one."
  endless         | "That wire would send members round in a circle."
}

pub fn refusal(plan: Plan, outlet: Outlet, target: Int) -> Refusal? {
  claim if plan.is_well_formed() and result is none {
    plan.takes_wires(target) and never_leads_to(plan, target, outlet.card)
  }

  if plan.card(target).step is :trigger(_) { return :into_trigger }
  if plan.downstream([target]).has(outlet.card) { return :endless }
  none
}

// Replaces the outlet's wire, or removes it if the target is none. A refused wire changes nothing.
pub fn connect(edit plan: Plan, outlet: Outlet, target: Int?) {
  claim if (old plan).is_well_formed() { plan.is_well_formed() } by {
    a_wire_with_no_way_back_is_safe(old plan, plan, outlet.card, target)
  }

  if not plan.has_outlet(outlet) { return }
  if target is some(id) and refusal(plan, outlet, id) is not none { return }

  for edit card in plan.cards {
    if card.id != outlet.card { continue }
    if outlet.branch == :next { card.next = target } else { card.otherwise = target }
  }
}

// A card keeps its kind, since its wires depend on that.
pub fn set_step(edit plan: Plan, id: Int, step: Step) {
  claim if (old plan).is_well_formed() { plan.is_well_formed() }

  for edit card in plan.cards {
    if card.id == id and card.step.kind() == step.kind() { card.step = step }
  }
}

pub fn move(edit plan: Plan, id: Int, spot: Spot) {
  claim if (old plan).is_well_formed() { plan.is_well_formed() }

  for edit card in plan.cards {
    if card.id == id { card.spot = spot }
  }
}

// Moves a trigger among the cards, which changes its campaign's priority.
pub fn reorder(edit plan: Plan, change: Move<Int>) {
  claim if (old plan).is_well_formed() { plan.is_well_formed() } by {
    no_new_wire_means_no_new_loop(old plan, plan)
  }

  change.apply(edit plan.cards, card => card.id)
}

// The id that the next new card will get.
pub fn next_id(plan: Plan) -> Int {
  var id: u32 = 1
  while plan.find(id) is not none { id += 1 }
  id
}

// Adds a card with no wires, at this spot or the first free one to its right.
pub fn add(edit plan: Plan, kind: Kind, near: Spot) {
  claim if (old plan).is_well_formed() { plan.is_well_formed() }

  var spot = near
  for _ in 0..2 * plan.cards.size {
    if not plan.cards.any(card => overlap(card.spot, spot)) { break }
    spot = spot.shifted(column_pitch, 0)
  }

  plan.cards.push(Card { id: next_id(plan), step: fresh_step(plan, kind), spot })
}

// Puts a new card into the outlet's wire, and moves what follows down to make room.
pub fn insert(edit plan: Plan, outlet: Outlet, kind: Kind) {
  claim if (old plan).is_well_formed() { plan.is_well_formed() }

  id = next_id(plan)
  source = plan.card(outlet.card)
  follower = source.target(outlet.branch)
  spot = if follower is some(next) {
    plan.card(next).spot
  } else {
    source.spot.shifted(0, row_pitch)
  }

  if follower is some(next) {
    for later in plan.downstream([next]) {
      move(edit plan, later, plan.card(later).spot.shifted(0, row_pitch))
    }
  }

  add(edit plan, kind, spot)
  connect(edit plan, outlet, id)
  connect(edit plan, Outlet { card: id }, follower)
}

// Wires that led to the card now lead to what came next, which for a condition is its Yes.
pub fn remove(edit plan: Plan, id: Int) {
  claim if (old plan).is_well_formed() { plan.is_well_formed() } by {
    a_shortcut_is_safe(old plan, plan, id)
  }

  follower = plan.find(id)?.next
  prove if follower == id { plan.goes_round(Group { ids: [id] }) }
  plan.cards.retain(card => card.id != id)
  for edit card in plan.cards {
    if card.next == id { card.next = follower }
    if card.otherwise == id { card.otherwise = follower }
  }

  prove every other: Int {
    if other != id and (old plan).takes_wires(other) { plan.takes_wires(other) }
  }
}

// Of cards that overlap, it's the one that's drawn on top.
pub fn card_under(plan: Plan, point: Spot) -> Int? {
  plan.cards.last_where(card => card_area(card.spot).contains(point))?.id
}

fn fresh_step(plan: Plan, kind: Kind) -> Step {
  match kind {
    :trigger => :trigger(fresh_trigger(plan))
    :wait => :wait(2 * day)
    :condition => :condition(:worked_out(1, 7))
    :message => :message(Message { subject: "New message" })
  }
}

fn fresh_trigger(plan: Plan) -> Trigger {
  others = plan.campaigns().map(campaign => campaign.trigger)
  var number = others.size + 1
  while others.any(other => other.name == "Campaign {number}") { number += 1 }

  hues = List.filled_by(hue_count, hue => Hue(hue))
  least_used = hues.min_by(hue => others.count(other => other.hue == hue)) else 0
  Trigger { name: "Campaign {number}", hue: least_used, event: :goes_idle(21) }
}
