// A plan is all that the marketer designs: the cards, the wires between them and the shared limits.
import json { Json }
import ./policy { Policy }
import ./step { Hue, Step, Trigger }

pub const extent = 1_000_000

pub type Coordinate = Int where -extent <= it <= extent

pub data Spot is Json { x: Coordinate = 0, y: Coordinate = 0 }

pub fn Spot.shifted(self, right: Int, down: Int) -> Spot {
  Spot { x: (@x + right).clamp(-extent, extent), y: (@y + down).clamp(-extent, extent) }
}

// Only a condition has both ways out. It takes `next` for yes, and `otherwise` for no.
pub type Branch = next | otherwise
pub data Outlet { card: Int, branch: Branch = :next }

pub data Card is Json {
  key id: Int,
  step: Step,
  spot: Spot = Spot {},
  next: Int? = none,
  otherwise: Int? = none,
}

pub fn Card.target(self, branch: Branch) -> Int? {
  if branch == :next { @next } else { @otherwise }
}

// This is empty unless the card is a condition.
pub fn Card.answer(self, branch: Branch) -> Text {
  if @step is not :condition(_) { "" } else if branch == :next { "Yes" } else { "No" }
}

pub fn Card.targets(self) -> List<Int> { [@next, @otherwise].filter_map(target => target) }

pub fn Card.outlets(self) -> List<Outlet> {
  var outlets: List<Outlet> = [Outlet { card: @id }]
  if @step is :condition(_) { outlets.push(Outlet { card: @id, branch: :otherwise }) }
  outlets
}

// A campaign has the id of its trigger's card.
pub data Campaign { key id: Int, trigger: Trigger }

// The order of the triggers among the cards is their order of priority, with the highest first.
pub data Plan is Json { cards: List<Card>, policy: Policy }

pub fn Plan.campaigns(self) -> List<Campaign> {
  @cards.filter_map(card => {
    :trigger(trigger) = card.step else return none
    Campaign { id: card.id, trigger }
  })
}

pub fn Plan.find(self, id: Int) -> read Card? { @cards.first_where(card => card.id == id) }

pub fn Plan.card(self, id: Int) -> read Card { @find(id) else panic("a wire leads to no card") }

pub fn Plan.has_outlet(self, outlet: Outlet) -> Bool {
  @find(outlet.card) is some(card) and (outlet.branch == :next or card.step is :condition(_))
}

// The card that this outlet is wired to.
pub spec fn Plan.target_of(self, outlet: Outlet) -> Int? {
  @find(outlet.card)?.target(outlet.branch)
}

// How long this card's message may be held. It's none for any other kind of card.
pub spec fn Plan.patience_at(self, id: Int) -> Int? {
  if @find(id)?.step is some(:message(message)) { message.patience } else { none }
}

// Whether a member can stay on this card.
pub spec fn Plan.is_a_stop(self, id: Int) -> Bool {
  @find(id)?.step is some(:wait(_) | :message(_))
}

// These cards, and all that their wires lead on to.
pub fn Plan.downstream(self, ids: [Int]) -> Set<Int> {
  var reached = Set<Int>()
  var to_visit: List<Int> = copy ids
  while to_visit.pop() is some(id) {
    if reached.has(id) { continue }
    reached.add(id)
    to_visit.extend(@card(id).targets())
  }

  reached
}

// The color of each card that just one campaign reaches.
pub fn Plan.hues(self) -> Map<Int, Hue> {
  var hues = Map<Int, Hue>(), seen = Set<Int>()
  for campaign in @campaigns() {
    for id in @downstream([campaign.id]) {
      if seen.has(id) { _ = hues.swap_remove(id) } else { hues[id] = campaign.trigger.hue }
      seen.add(id)
    }
  }

  hues
}

pub fn Plan.without_layout(self) -> Plan {
  Plan { cards: @cards.map(card => Card { ..card, spot: Spot {} }), policy: @policy }
}

pub fn Plan.is_sound(self) -> Bool {
  Set.of(@cards.map(card => card.id)).size == @cards.size
    and @cards.all(card => u32.of(card.id) is not none and @has_sound_wires(card))
    and @cards.all(card => not @downstream(card.targets()).has(card.id))
}

fn Plan.has_sound_wires(self, card: Card) -> Bool {
  (card.otherwise is none or card.step is :condition(_))
    and card.targets().all(id => @find(id) is some(target) and target.step is not :trigger(_))
}

// Reads a plan that was saved, which someone may since have edited by hand.
pub fn parse(text: Str) -> Plan? {
  plan = try json.try_decode<Plan>(text)
  if plan.is_sound() { plan } else { none }
}
