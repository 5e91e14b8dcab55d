// Plans and members that are made up from a seed, for the tests that try many.
import random { Rng }
import ./crowd
import ./fixtures { newcomer, send, when }
import ./member { Member, Membership }
import ./plan { Card, Plan }
import ./policy { Policy }
import ./step { Event, Step }

fn random_trigger(edit rng: Rng) -> Step {
  amount = rng.between(1, 15)
  events: List<Event> = [:joins, :goes_idle(amount), :nears_renewal(amount), :logs_workout(amount)]
  when(events[rng.below(events.size)], ends_on_workout: rng.chance(0.3))
}

fn random_step(edit rng: Rng) -> Step {
  hours = [1, 2, 11, 24, 48, 170][rng.below(6)]
  match rng.below(10) {
    0 => :condition(:worked_out(rng.between(1, 2), rng.between(1, 7)))
    1 => :condition(:heard_from_others(rng.between(1, 2)))
    2 => :condition(:has_membership(Membership.all[rng.below(3)]))
    3 | 4 => :wait(hours)
    else => send("Hello", patience: hours)
  }
}

// Its campaigns share cards, and keep getting in each other's way.
pub fn busy_plan(seed: Int) -> Plan {
  var rng = random.new(seed)
  var cards = List<Card>()
  for id in 0..4 {
    cards.push(Card { id, step: random_trigger(edit rng), next: rng.between(4, 8) })
  }

  for id in 4..14 {
    step = random_step(edit rng)
    otherwise = if step is :condition(_) { some(rng.between(id + 1, 14)) } else { none }
    cards.push(Card { id, step, next: id + 1, otherwise })
  }

  cards.push(Card { id: 14, step: random_step(edit rng) })
  (quiet_from, quiet_until) = (rng.below(24), rng.below(24))
  Plan { cards, policy: Policy { quiet_from, quiet_until, weekly_cap: rng.below(7) } }
}

// Most of its campaigns take a member back, and soon. Joining and renewing get the settings too, as
// they might in a file, and have to ignore them.
pub fn repeating_plan(seed: Int) -> Plan {
  var rng = random.new(seed + 1000), plan = busy_plan(seed)
  for edit card in plan.cards {
    if edit card.step is :trigger(trigger) {
      amount = rng.between(1, 3)
      events: List<Event> = [trigger.event, :goes_idle(amount), :logs_workout(amount)]
      trigger.event = events[rng.below(3)]
      trigger.most_entries = rng.between(1, 10)
      trigger.rest_days = [1, 1, 2, 3, 7, 30][rng.below(6)]
    } else if card.step is :condition(_) and rng.chance(0.5) {
      card.step = :condition(:entered_before)
    } else if rng.chance(0.25) {
      card.next = none
    }
  }

  plan
}

// Most of its messages have a time. Many are near midnight, so that they keep falling in the same
// hour as each other, and as what the awkward members do.
pub fn timed_plan(seed: Int) -> Plan {
  var rng = random.new(seed + 2000)
  var plan = if seed % 2 == 0 { busy_plan(seed) } else { repeating_plan(seed) }
  for edit card in plan.cards {
    if edit card.step is :message(message) and rng.chance(0.7) {
      message.send_at = [23, 0, 0, 1, rng.below(24), rng.below(24)][rng.below(6)]
    }
  }

  plan
}

pub const invented = crowd.invent(7)

// This member does everything near midnight in the days around the launch, so that joining,
// workouts, waits and unsubscribing keep falling in the very same hour.
fn awkward_member(edit rng: Rng) -> Member {
  hours = List.filled_by(45, i => (i / 3 - 3) * 24 + i % 3 - 1)
  joined_at = hours[rng.below(20)]
  keenness = rng.float()
  Member {
    ..newcomer,
    membership: Membership.all[rng.below(3)],
    joined_at,
    renews_at: hours[rng.between(20, 44)],
    workouts: hours.filter(hour => hour > joined_at and rng.chance(keenness * keenness)),
    unsubscribed_at: hours.get(rng.below(70)),
  }
}

pub fn mixed_members(seed: Int) -> List<Member> {
  var rng = random.new(seed)
  var members: List<Member> = [invented[seed], invented[299 - seed]]
  for _ in 0..6 { members.push(awkward_member(edit rng)) }
  members
}
