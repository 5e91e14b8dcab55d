// A slow, plain version of a run, which looks at every hour and shares no logic with the real one.
import random { Rng }
import ./crowd
import ./journey { Status }
import ./mailbox { DropReason }
import ./member { Member, Membership }
import ./plan { Card, Plan, send, when }
import ./policy { Policy }
import ./step { Event, Question, Step }
import ./story

data Walker { card: Int, since: Int, status: Status? = none }

data Model {
  plan: Plan,
  member: Member,
  walkers: List<Walker>,
  sent: List<(Int, Int, Int)> = [],  // The rank, the card and the hour.
  dropped: List<(Int, Int, DropReason)> = [],
}

fn Model.fires(self, event: Event, now: Int) -> Bool {
  match event {
    :joins => now == @member.joined_at
    :goes_idle(days) => {
      now - @member.joined_at >= days * 24
        and not @member.workouts.any(hour => 0 <= now - hour < days * 24)
    }
    :nears_renewal(days) => now >= @member.joined_at and @member.renews_at - now <= days * 24
    :logs_workout(times) => @member.workouts.count(hour => 0 <= hour <= now) == times
  }
}

fn Model.says_yes(self, question: Question, rank: Int, now: Int) -> Bool {
  match question {
    :worked_out(times, days) => @member.workouts.count(hour => 0 <= now - hour < days * 24) >= times
    :heard_from_others(days) => @sent.any(sent => sent.0 != rank and sent.2 > now - days * 24)
    :has_membership(membership) => membership == @member.membership
  }
}

fn Model.leave(edit self, rank: Int, now: Int, earliest_send: Int) {
  card = @plan.card(@walkers[rank].card)
  is_no = card.step is :condition(question) and not @says_yes(question, rank, now)
  target = (if is_no { card.otherwise } else { card.next }) else {
    @walkers[rank].status = :finished
    return
  }

  kind = @plan.card(target).step.kind()
  @walkers[rank].card = target
  @walkers[rank].since = if kind == :message { earliest_send } else { now }
  if kind == :condition { @leave(rank, now, earliest_send) }
}

fn Model.walk(edit self, rank: Int, ends_on_workout: Bool, now: Int) {
  walker = @walkers[rank]
  step = @plan.card(walker.card).step
  has_left = (@member.unsubscribed_at else (now + 1)) <= now
  if walker.status is none {
    if step is :trigger(trigger) and not has_left and @fires(trigger.event, now) {
      @walkers[rank].status = :waiting
      @leave(rank, now, now)
    }
  } else if walker.status != :waiting {
    return
  } else if has_left or (ends_on_workout and @member.workouts.has(now)) {
    @walkers[rank].status = :removed
    if step is :message(_) {
      @dropped.push((walker.card, now, if has_left { :unsubscribed } else { :worked_out }))
    }
  } else if step is :wait(hours) and now - walker.since == hours {
    @leave(rank, now, now)
  } else if step is :message(message) and now - walker.since == message.patience {
    @dropped.push((walker.card, now, :expired))
    @leave(rank, now, now)
  }
}

fn Model.send_one(edit self, now: Int) {
  var quiet: Int = @plan.policy.quiet_from
  while quiet != @plan.policy.quiet_until {
    if quiet == now % 24 { return }
    quiet = (quiet + 1) % 24
  }

  if @sent.count(sent => now - sent.2 < 168) >= @plan.policy.weekly_cap { return }
  rank = @walkers.find_where(walker => {
    walker.status == :waiting and @plan.card(walker.card).step is :message(_)
  }) else return

  @sent.push((rank, @walkers[rank].card, now))
  @leave(rank, now, now + 1)
}

fn run_model(plan: Plan, member: Member, until: Int) -> Model {
  campaigns = plan.campaigns()
  walkers = campaigns.map(campaign => Walker { card: campaign.id, since: 0 })
  var model = Model { plan, member, walkers }
  for now in 0..until {
    for rank, campaign in campaigns { model.walk(rank, campaign.trigger.ends_on_workout, now) }
    model.send_one(now)
  }

  model
}

fn random_trigger(edit rng: Rng) -> Step {
  amount = rng.between(1, 15)
  events: List<Event> = [:joins, :goes_idle(amount), :nears_renewal(amount), :logs_workout(amount)]
  when(events[rng.below(events.size)], ends_on_workout: rng.chance(0.3))
}

fn random_step(edit rng: Rng) -> Step {
  hours = [1, 2, 11, 24, 48, 170][rng.below(6)]
  match rng.below(10) {
    0 => :condition(:worked_out(rng.between(1, 2), rng.between(1, 7)))
    1 => :condition(:heard_from_others(rng.between(1, 2)))
    2 => :condition(:has_membership(Membership.all[rng.below(3)]))
    3 | 4 => :wait(hours)
    else => send("Hello", patience: hours)
  }
}

// Its campaigns share cards, and keep getting in each other's way.
pub fn busy_plan(seed: Int) -> Plan {
  var rng = random.new(seed)
  var cards = List<Card>()
  for id in 0..4 {
    cards.push(Card { id, step: random_trigger(edit rng), next: rng.between(4, 8) })
  }

  for id in 4..14 {
    step = random_step(edit rng)
    otherwise = if step is :condition(_) { some(rng.between(id + 1, 14)) } else { none }
    cards.push(Card { id, step, next: id + 1, otherwise })
  }

  cards.push(Card { id: 14, step: random_step(edit rng) })
  (quiet_from, quiet_until) = (rng.below(24), rng.below(24))
  Plan { cards, policy: Policy { quiet_from, quiet_until, weekly_cap: rng.below(7) } }
}

const members = crowd.invent(7)

test "a run agrees with the hour-by-hour model" {
  seed = each(0..300)
  (plan, member, until) = (busy_plan(seed), members[seed], 1344 - 3 * seed)
  (real, model) = (story.run(plan, member, until), run_model(plan, member, until))

  expect real.mailbox.sent.map(sent => (Int(sent.letter.rank), sent.letter.card, sent.at))
    == model.sent
  expect real.mailbox.dropped.map(drop => (drop.letter.card, drop.at, drop.reason)) == model.dropped
  expect real.journeys.map(journey => journey?.status) == model.walkers.map(walker => walker.status)
}
