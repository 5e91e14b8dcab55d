// Runs one member through all the campaigns at once.
import ./clock { Hour }
import ./journey { Exit, Journey, entry_hour, has_run_out, is_due_as_set, is_in_time, may_stay }
import ./mailbox { Letter, Mailbox, Sent, Source, the_way_was_open }
import ./member { Member }
import ./plan { Campaign, Outlet, Plan }
import ./step { Trigger }

part proofs/story

// All that happened to a member before the hour `until`. Each campaign has a list in `journeys`,
// by its rank, with a journey for each time that the member entered it. The earliest is first.
pub data Story { member: Member, until: Hour, mailbox: Mailbox, journeys: List<List<Journey>> }

spec fn journey_at(journeys: [List<Journey>], rank: Int, entry_index: Int) -> Journey? {
  if 0 <= rank < journeys.size { journeys[rank].get(entry_index) } else { none }
}

// A message is dropped only in the hour when its card's time runs out, or the member unsubscribes,
// or they work out and that ends its campaign. None is held for longer than its card allows.
pub spec fn Story.drops_for_cause(self, plan: Plan, campaigns: [Campaign]) -> Bool {
  (every drop in @mailbox.dropped {
    has_run_out(drop, plan)
      or (campaigns.get(drop.letter.rank) is some(campaign)
        and Exit { at: drop.at, reason: drop.reason }.is_true_of(@member, campaign.trigger))
  }) and every letter in @mailbox.held { is_in_time(letter, @mailbox.now, plan) }
}

// No message is sent or dropped later than its card allows, and none is sent once the member has
// done something that ends the entry that it belongs to.
pub spec fn Story.sends_in_time(self, plan: Plan, campaigns: [Campaign]) -> Bool {
  (every drop in @mailbox.dropped { is_in_time(drop.letter, drop.at, plan) })
    and every message in @mailbox.sent {
      is_in_time(message.letter, message.at, plan)
        and journey_at(@journeys, message.letter.rank, message.letter.entry_index) is some(journey)
        and campaigns.get(message.letter.rank) is some(campaign)
        and may_stay(@member, campaign.trigger, journey.entered_at, message.at)
    }
}

// Each message comes due when its card says, whatever becomes of it.
pub spec fn Story.keeps_set_times(self, plan: Plan) -> Bool {
  (every letter in @mailbox.held { is_due_as_set(letter, plan) })
    and (every message in @mailbox.sent { is_due_as_set(message.letter, plan) })
    and every drop in @mailbox.dropped { is_due_as_set(drop.letter, plan) }
}

// A message runs out of time only in an hour when it couldn't have been sent.
pub spec fn Story.drops_as_a_last_resort(self) -> Bool {
  every drop in @mailbox.dropped {
    if drop.reason == :expired { @mailbox.was_closed_to(drop.letter.rank, drop.at) }
  }
}

// Each journey starts at its own campaign's trigger and follows the wires. The letters with its
// rank and entry are one for each message that the journey came to, and no others.
pub spec fn Story.posts_as_wired(self, plan: Plan, campaigns: [Campaign]) -> Bool {
  @journeys.size == campaigns.size
    and (every rank, entries in @journeys {
      every index, journey in entries {
        journey.entry_index == index
          and journey.start() == campaigns[rank].id
          and journey.follows_wires(plan)
      }
    })
    and every source: Source {
      @mailbox.copies(source)
        == if journey_at(@journeys, source.rank, source.entry_index) is some(journey) {
          journey.letters_owed(plan, source.card)
        } else {
          0
        }
    }
}

// A member is removed in the first hour when they do something that ends the campaign. One who has
// finished did no such thing first, and nor has one who is waiting, at a wait or a message.
pub spec fn Story.has_true_statuses(self, plan: Plan, campaigns: [Campaign]) -> Bool {
  @journeys.size == campaigns.size and every rank, campaign in campaigns {
    every journey in @journeys[rank] {
      match (journey.status, journey.ended_at) {
        (:waiting, none) => plan.is_a_stop(journey.card)
          and may_stay(@member, campaign.trigger, journey.entered_at, @until - 1)
        (:finished, some(end)) =>
          end < @until and may_stay(@member, campaign.trigger, journey.entered_at, end)
        (:removed, some(end)) => journey.entered_at < end < @until
          and may_stay(@member, campaign.trigger, journey.entered_at, end - 1)
          and journey.exit is some(exit)
          and exit.at == end
          and exit.is_true_of(@member, campaign.trigger)
        else => false
      }
    }
  }
}

// A member enters again in the first hour when they may, and at no other time.
pub spec fn Story.repeats_when_due(self, campaigns: [Campaign]) -> Bool {
  @journeys.size == campaigns.size and every rank, entries in @journeys {
    every index, journey in entries {
      journey.is_followed_at(
        entries.get(index + 1)?.entered_at,
        campaigns[rank].trigger,
        @member,
        @until,
      )
    }
  }
}

// Whatever their history, nobody is in a campaign twice at once, or enters it before their rest is
// over, or more often than it allows.
pub spec fn Story.repeats_within_limits(self, campaigns: [Campaign]) -> Bool {
  @journeys.size == campaigns.size and every rank, entries in @journeys {
    trigger = campaigns[rank].trigger
    entries.size
        <= (if trigger.event is :joins | :nears_renewal(_) { 1 } else { trigger.most_entries })
      and every index in 1..entries.size {
        (earlier, later) = (entries[index - 1], entries[index])
        earlier.ended_at is some(end)
          and earlier.entered_at <= end
          and later.entered_at - end >= trigger.rest_days * 24
      }
  }
}

pub fn run(plan: Plan, member: Member, until: Hour) -> Story {
  proved require plan.is_well_formed()

  // A run comes to an end. It can panic only if an hour overflows, in one of these sums.
  claim terminates
  claim never panics except [
    clock.hours_after,
    journey.event_hour,
    Member.first_idle_for,
    Member.workouts_in_last,
  ]

  // The story is this member's, and runs right up to `until`.
  claim result.member == member and result.until == until and result.mailbox.now == max(until, 0)

  // The mailbox's claims are about this plan's limits and this member's wish.
  claim result.mailbox.policy == plan.policy
  claim result.mailbox.unsubscribed_at == member.unsubscribed_at

  // The member first enters each campaign when its trigger fires, if it does.
  claim result.journeys.size == plan.campaigns().size
  claim every rank, campaign in plan.campaigns() {
    result.journeys[rank].first()?.entered_at == entry_hour(campaign.trigger.event, member, until)
  }

  claim result.repeats_when_due(plan.campaigns())
  claim result.repeats_within_limits(plan.campaigns())
  claim result.drops_for_cause(plan, plan.campaigns())
  claim result.drops_as_a_last_resort()
  claim result.sends_in_time(plan, plan.campaigns())
  claim result.keeps_set_times(plan)
  claim result.posts_as_wired(plan, plan.campaigns())
  claim result.has_true_statuses(plan, plan.campaigns())

  campaigns = plan.campaigns()
  var mailbox = Mailbox(plan.policy, member.unsubscribed_at)
  var journeys = enter(campaigns, member, until)
  spec entered = journeys
  loop {
    invariant are_in_step(journeys, mailbox, plan) and are_done_until(journeys, mailbox.now)
    invariant have_earned_statuses(journeys, plan, mailbox.now) and had_no_chance(mailbox, 0)
    invariant were_sent_in_time(mailbox.sent, journeys, plan)
    invariant began_rightly(journeys, campaigns, member, until)
      and 0 <= mailbox.now <= max(until, 0)
    invariant are_followed_up(journeys, campaigns, member, until, none)
    invariant have_same_first_entries(journeys, entered)

    mailbox.skip_to(next_busy_hour(journeys, until))
    if mailbox.now >= until { break }
    now = mailbox.now
    play_hour(plan, member, edit journeys, edit mailbox)
    spec played = journeys
    enter_again(campaigns, member, now, until, edit journeys)
    proof new_entries_are_in_step(played, journeys, mailbox, plan, campaigns, member)
  }

  proof held_letters_are_from_latest_entries(journeys, mailbox, plan)
  proof drops_are_explained(journeys, mailbox, plan)
  Story { member, until, mailbox, journeys: journeys }
}

fn enter(campaigns: [Campaign], member: Member, until: Hour) -> List<List<Journey>> {
  claim began_rightly(result, campaigns, member, until)
  claim every rank, entries in result {
    entries.first()?.entered_at == entry_hour(campaigns[rank].trigger.event, member, until)
  }

  claim every rank, entries in result {
    entries.size <= 1 and every journey in entries {
      journey.rank == rank
        and journey.entry_index == 0
        and is_yet_to_begin(journey, campaigns[rank], member, -1)
    }
  }

  var journeys = List<List<Journey>>()
  for rank, campaign in campaigns {
    entry = entry_hour(campaign.trigger.event, member, until)
    journeys.push(if entry is some(hour) { [Journey(campaign, rank, 0, member, hour)] } else { [] })
  }

  journeys
}

// A history is fixed, so the next entry is known as soon as a journey ends. Like the first, it
// waits at the trigger until its hour comes.
fn enter_again(
  campaigns: [Campaign],
  member: Member,
  now: Hour,
  until: Hour,
  edit journeys: List<List<Journey>>,
) {
  proved require began_rightly(journeys, campaigns, member, until)
  proved require are_followed_up(journeys, campaigns, member, until, now)
  claim began_rightly(journeys, campaigns, member, until)
  claim are_followed_up(journeys, campaigns, member, until, none)
  claim journeys.size == old journeys.size and every rank, entries in journeys {
    is_extended((old journeys)[rank], entries, rank, campaigns[rank], member, now)
  }

  for rank, edit entries in journeys {
    if entries.last() is some(latest)
        and latest.ended_at == now
        and latest.next_entry_hour(campaigns[rank].trigger, member, until) is some(hour) {
      entries.push(Journey(campaigns[rank], rank, entries.size, member, hour))
    }
  }
}

fn next_busy_hour(journeys: [List<Journey>], until: Hour) -> Hour {
  proved require every entries in journeys {
    every index in 0..entries.size - 1 { entries[index].status != :waiting }
  }

  claim result <= until and are_done_until(journeys, result)

  var soonest = until
  for entries in journeys {
    soonest = min(soonest, entries.last()?.next_hour() else until)
  }

  soonest
}

// Every campaign gets to post before anything is sent, so that their messages compete.
fn play_hour(
  plan: Plan,
  member: Member,
  edit journeys: List<List<Journey>>,
  edit mailbox: Mailbox,
) {
  proved require plan.is_well_formed()
  proved require are_in_step(journeys, mailbox, plan) and are_done_until(journeys, mailbox.now)
  proved require have_earned_statuses(journeys, plan, mailbox.now) and had_no_chance(mailbox, 0)
  proved require were_sent_in_time(mailbox.sent, journeys, plan)
  claim are_in_step(journeys, mailbox, plan) and are_done_until(journeys, mailbox.now)
  claim have_earned_statuses(journeys, plan, mailbox.now) and had_no_chance(mailbox, 0)
  claim carry_on_from(journeys, old journeys, old mailbox.now)
    and mailbox.now == old mailbox.now + 1
  claim were_sent_in_time(mailbox.sent, journeys, plan)

  now = mailbox.now
  for rank, edit entries in journeys {
    invariant are_in_step(journeys, mailbox, plan) and carry_on_from(journeys, old journeys, now)
    invariant have_earned_statuses(journeys, plan, now + 1) and had_no_chance(mailbox, rank)
    invariant mailbox.now == now
      and are_done_until(journeys, now)
      and are_ready_for_delivery(journeys[..rank], mailbox)

    proof held_letters_are_from_latest_entries(journeys, mailbox, plan)
    if edit entries.last() is some(journey) { journey.begin_hour(plan, member, edit mailbox) }
  }

  proof held_letters_are_from_latest_entries(journeys, mailbox, plan)
  winner = mailbox.deliver() else return
  prove were_sent_in_time(mailbox.sent, journeys, plan)
  prove are_in_step(journeys, mailbox, plan)
  if edit journeys[winner].last() is some(journey) {
    journey.move_on(plan, member, edit mailbox, now)
  }
}

pub fn Story.has_passed(self, outlet: Outlet) -> Bool {
  @journeys.any(entries => entries.any(journey => journey.trail.has(outlet)))
}

pub fn Story.has_reached(self, card: Int) -> Bool {
  @journeys.any(entries => entries.any(journey => journey.has_reached(card)))
}

// This is priority as the loser would check it. When a message goes, each one of higher priority
// that has come due has already been sent, or ran out of time in an earlier hour, or had its
// campaign ended by a workout.
pub proof fn no_message_makes_way_for_a_lower_one(
  story: Story,
  plan: Plan,
  campaigns: [Campaign],
  winner: Sent,
) {
  require story.drops_for_cause(plan, campaigns) and story.mailbox.sent.has(winner)
  require story.drops_as_a_last_resort()
  require story.mailbox.unsubscribed_at == story.member.unsubscribed_at
  claim every letter in story.mailbox.held { not is_ahead_of(letter, winner) }
  claim every other in story.mailbox.sent {
    if is_ahead_of(other.letter, winner) { other.at < winner.at }
  }

  claim every drop in story.mailbox.dropped {
    if is_ahead_of(drop.letter, winner) {
      (plan.patience_at(drop.letter.card) is some(hours) and drop.letter.due + hours < winner.at)
        or (campaigns.get(drop.letter.rank)?.trigger.ends_on_workout == true
          and drop.at <= winner.at
          and story.member.workouts.has(drop.at))
    }
  }

  the_way_was_open(story.mailbox, winner)
}

spec fn is_ahead_of(letter: Letter, message: Sent) -> Bool {
  letter.rank < message.letter.rank and letter.due <= message.at
}

// This is a set time as the member would check it. Between their reaching the card and getting its
// message, the clock showed that time.
pub proof fn no_message_goes_before_its_time(story: Story, plan: Plan, message: Sent) {
  require story.keeps_set_times(plan) and story.mailbox.sent.has(message)
  claim if plan.find(message.letter.card)?.step is some(:message(card))
      and card.send_at is some(time) {
    any hour in message.letter.reached_at..=message.at { hour.floor_mod(24) == time }
  }
}
