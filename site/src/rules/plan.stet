// A plan is all that the marketer designs: the cards, the wires between them and the shared limits.
import json { Json }
import ./clock { HourOfDay }
import ./policy { Policy }
import ./step { Hue, Step, Trigger }

part proofs/plan

pub const extent = 1_000_000

pub type Coordinate = Int where -extent <= it <= extent

pub data Spot is Json { x: Coordinate = 0, y: Coordinate = 0 }

pub fn Spot.shifted(self, right: Int, down: Int) -> Spot {
  Spot { x: (@x + right).clamp(-extent, extent), y: (@y + down).clamp(-extent, extent) }
}

// Only a condition has both ways out. It takes `next` for yes, and `otherwise` for no.
pub type Branch = next | otherwise
pub data Outlet { card: Int, branch: Branch = :next }

pub data Card is Json {
  key id: Int,
  step: Step,
  spot: Spot = Spot {},
  next: Int? = none,
  otherwise: Int? = none,
}

pub fn Card.target(self, branch: Branch) -> Int? {
  if branch == :next { @next } else { @otherwise }
}

// This is empty unless the card is a condition.
pub fn Card.answer(self, branch: Branch) -> Text {
  if @step is not :condition(_) { "" } else if branch == :next { "Yes" } else { "No" }
}

pub fn Card.targets(self) -> List<Int> { [@next, @otherwise].filter_map(target => target) }

pub fn Card.outlets(self) -> List<Outlet> {
  var outlets: List<Outlet> = [Outlet { card: @id }]
  if @step is :condition(_) { outlets.push(Outlet { card: @id, branch: :otherwise }) }
  outlets
}

// A campaign has the id of its trigger's card.
pub data Campaign { key id: Int, trigger: Trigger }

// The order of the triggers among the cards is their order of priority, with the highest first.
pub data Plan is Json { cards: List<Card>, policy: Policy }

pub fn Plan.campaigns(self) -> List<Campaign> {
  // Every trigger starts a campaign, and they rank in the order of their cards.
  claim result.map(campaign => campaign.id)
    == @cards.filter(card => card.step is :trigger(_)).map(card => card.id)
  claim every campaign in result {
    any card in @cards {
      card.id == campaign.id and card.step == :trigger(campaign.trigger)
    }
  }

  @cards.filter_map(card => {
    :trigger(trigger) = card.step else return none
    Campaign { id: card.id, trigger }
  })
}

pub fn Plan.find(self, id: Int) -> read Card? { @cards.first_where(card => card.id == id) }

pub fn Plan.card(self, id: Int) -> read Card { @find(id) else panic("a wire leads to no card") }

pub fn Plan.has_outlet(self, outlet: Outlet) -> Bool {
  @find(outlet.card) is some(card) and (outlet.branch == :next or card.step is :condition(_))
}

// The card that this outlet is wired to.
pub spec fn Plan.target_of(self, outlet: Outlet) -> Int? {
  @find(outlet.card)?.target(outlet.branch)
}

// How long this card's message may be held. It's none for any other kind of card.
pub spec fn Plan.patience_at(self, id: Int) -> Int? {
  if @find(id)?.step is some(:message(message)) { message.patience } else { none }
}

// The time of day that's set for this card's message. It's none for any other kind of card.
pub fn Plan.send_time_at(self, id: Int) -> HourOfDay? {
  if @find(id)?.step is some(:message(message)) { message.send_at } else { none }
}

// Whether a member can stay on this card.
pub spec fn Plan.is_a_stop(self, id: Int) -> Bool {
  @find(id)?.step is some(:wait(_) | :message(_))
}

// These cards, and all that their wires lead on to.
pub fn Plan.downstream(self, ids: [Int]) -> Set<Int> {
  claim terminates
  claim every id in ids { result.has(id) }
  claim if @has_good_ids() { @is_closed(result) }
  claim every id in result {
    ids.has(id) or any from in result { @leads(from, id) }
  }

  var reached = Set<Int>()
  var to_visit: List<Int> = copy ids
  while to_visit.pop() is some(id) {
    decreases (@cards.count(card => not reached.has(card.id)), to_visit.size)
    invariant every start in ids { reached.has(start) or to_visit.has(start) }
    invariant every from in reached {
      every to: Int {
        if @has_good_ids() and @leads(from, to) { reached.has(to) or to_visit.has(to) }
      }
    }

    invariant every to: Int {
      if reached.has(to) or to_visit.has(to) {
        ids.has(to) or any from in reached { @leads(from, to) }
      }
    }

    if reached.has(id) { continue }
    reached.add(id)
    to_visit.extend(@card(id).targets())
  }

  reached
}

// The color of each card that just one campaign reaches.
pub fn Plan.hues(self) -> Map<Int, Hue> {
  var hues = Map<Int, Hue>(), seen = Set<Int>()
  for campaign in @campaigns() {
    for id in @downstream([campaign.id]) {
      if seen.has(id) { _ = hues.swap_remove(id) } else { hues[id] = campaign.trigger.hue }
      seen.add(id)
    }
  }

  hues
}

pub fn Plan.without_layout(self) -> Plan {
  // It's this plan that the page runs, so it has to keep the limits, the priorities and the wires.
  claim result.policy == @policy and result.cards.size == @cards.size
  claim every i, card in @cards { Card { ..result.cards[i], spot: card.spot } == card }
  claim if @is_well_formed() { result.is_well_formed() }

  Plan { cards: @cards.map(card => Card { ..card, spot: Spot {} }), policy: @policy }
}

// No two cards share an id, each wire leads from an outlet to a card that isn't a trigger, and no
// wires go round in a circle.
pub spec fn Plan.is_well_formed(self) -> Bool {
  @has_good_ids() and @has_good_wires() and @has_no_loop()
}

pub spec fn Plan.has_good_ids(self) -> Bool {
  every later, card in @cards {
    0 <= card.id < 1 << 32 and every earlier in 0..later { @cards[earlier].id != card.id }
  }
}

pub spec fn Plan.has_good_wires(self) -> Bool {
  every card in @cards {
    (if card.next is some(id) { @takes_wires(id) })
      and (if card.otherwise is some(id) { @takes_wires(id) and card.step is :condition(_) })
  }
}

pub spec fn Plan.takes_wires(self, id: Int) -> Bool {
  any card in @cards { card.id == id and card.step is not :trigger(_) }
}

pub spec fn Plan.leads(self, from: Int, to: Int) -> Bool {
  any card in @cards {
    card.id == from and (card.next == to or card.otherwise == to)
  }
}

// No wire leads out of this set of cards.
pub spec fn Plan.is_closed(self, ids: Set<Int>) -> Bool {
  every from in ids {
    every to: Int {
      if @leads(from, to) { ids.has(to) }
    }
  }
}

pub spec data Group { ids: List<Int> }

pub spec fn Plan.has_no_loop(self) -> Bool {
  every group: Group { not @goes_round(group) }
}

// In a circle, each card has a wire into it from one that's in the circle too.
pub spec fn Plan.goes_round(self, group: Group) -> Bool {
  opaque
  group.ids.size > 0 and every to in group.ids {
    any from in group.ids { @leads(from, to) }
  }
}

pub fn Plan.is_sound(self) -> Bool {
  claim result == @is_well_formed() by { no_way_back_means_no_loop(self) }

  @has_sound_ids()
    and @cards.all(card => @has_sound_wires(card))
    and not @cards.any(card => @is_on_a_loop(card))
}

fn Plan.has_sound_ids(self) -> Bool {
  claim result == @has_good_ids()

  Set.of(@cards.map(card => card.id)).size == @cards.size
    and @cards.all(card => u32.of(card.id) is not none)
}

fn Plan.is_on_a_loop(self, card: Card) -> Bool {
  proved require @has_good_ids() and @cards.has(card)
  claim if result { not @has_no_loop() } else { @never_returns_to(card.id) }

  reached = @downstream(card.targets())
  prove if reached.has(card.id) { @goes_round(Group { ids: reached.keys() }) }
  prove if not reached.has(card.id) { @keeps_away(reached, card.id) }
  reached.has(card.id)
}

fn Plan.has_sound_wires(self, card: Card) -> Bool {
  (card.otherwise is none or card.step is :condition(_))
    and card.targets().all(id => @find(id) is some(target) and target.step is not :trigger(_))
}

// Reads a plan that was saved, which someone may since have edited by hand.
pub fn parse(text: Str) -> Plan? {
  claim if result is some(read_back) { read_back.is_well_formed() }

  plan = try json.try_decode<Plan>(text)
  if plan.is_sound() { plan } else { none }
}
