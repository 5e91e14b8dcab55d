// Runs one member through all the campaigns at once.
import ./clock { Hour }
import ./entry { Entry, Exit, entry_hour, has_run_out, is_due_as_set, is_in_time, may_stay }
import ./mailbox { Letter, Mailbox, Sent, Source, the_way_was_open }
import ./member { Member }
import ./plan { Campaign, Outlet, Plan }
import ./step { Trigger }

part proofs/story

// All that happened to a member before the hour `until`. Each campaign has a list in
// `entries_by_rank`, with an entry for each time that the member entered it. The earliest is first.
pub data Story { member: Member, until: Hour, mailbox: Mailbox, entries_by_rank: List<List<Entry>> }

spec fn entry_at(entries_by_rank: [List<Entry>], rank: Int, entry_index: Int) -> Entry? {
  if 0 <= rank < entries_by_rank.size { entries_by_rank[rank].get(entry_index) } else { none }
}

// A message is dropped only in the hour when its card's time runs out, or the member unsubscribes,
// or they work out and that ends its campaign. None is held for longer than its card allows.
pub spec fn Story.drops_for_cause(self, plan: Plan, campaigns: [Campaign]) -> Bool {
  (every drop in @mailbox.dropped {
    has_run_out(drop, plan)
      or (campaigns.get(drop.letter.rank) is some(campaign)
        and Exit { at: drop.at, reason: drop.reason }.is_true_of(@member, campaign.trigger))
  }) and every letter in @mailbox.pending { is_in_time(letter, @mailbox.now, plan) }
}

// No message is sent or dropped later than its card allows, and none is sent once the member has
// done something that ends the entry that it belongs to.
pub spec fn Story.sends_in_time(self, plan: Plan, campaigns: [Campaign]) -> Bool {
  (every drop in @mailbox.dropped { is_in_time(drop.letter, drop.at, plan) })
    and every message in @mailbox.sent {
      is_in_time(message.letter, message.at, plan)
        and entry_at(@entries_by_rank, message.letter.rank, message.letter.entry_index)
          is some(entry)
        and campaigns.get(message.letter.rank) is some(campaign)
        and may_stay(@member, campaign.trigger, entry.entered_at, message.at)
    }
}

// Each message comes due when its card says, whatever becomes of it.
pub spec fn Story.keeps_set_times(self, plan: Plan) -> Bool {
  (every letter in @mailbox.pending { is_due_as_set(letter, plan) })
    and (every message in @mailbox.sent { is_due_as_set(message.letter, plan) })
    and every drop in @mailbox.dropped { is_due_as_set(drop.letter, plan) }
}

// A message runs out of time only in an hour when it couldn't have been sent.
pub spec fn Story.drops_as_a_last_resort(self) -> Bool {
  every drop in @mailbox.dropped {
    if drop.reason == :expired { @mailbox.was_blocked(drop.letter.rank, drop.at) }
  }
}

// Each entry starts at its own campaign's trigger and follows the wires. The letters with its
// rank and index are one for each message that the entry came to, and no others.
pub spec fn Story.posts_as_wired(self, plan: Plan, campaigns: [Campaign]) -> Bool {
  @entries_by_rank.size == campaigns.size
    and (every rank, entries in @entries_by_rank {
      every index, entry in entries {
        entry.entry_index == index
          and entry.start() == campaigns[rank].id
          and entry.follows_wires(plan)
      }
    })
    and every source: Source {
      @mailbox.copies(source)
        == if entry_at(@entries_by_rank, source.rank, source.entry_index) is some(entry) {
          entry.letters_owed(plan, source.card)
        } else {
          0
        }
    }
}

// A member is removed in the first hour when they do something that ends the campaign. One who has
// finished did no such thing first, and nor has one who is waiting, at a wait or a message.
pub spec fn Story.has_true_statuses(self, plan: Plan, campaigns: [Campaign]) -> Bool {
  @entries_by_rank.size == campaigns.size and every rank, campaign in campaigns {
    every entry in @entries_by_rank[rank] {
      match (entry.status, entry.ended_at) {
        (:waiting, none) => plan.is_a_stop(entry.card)
          and may_stay(@member, campaign.trigger, entry.entered_at, @until - 1)
        (:finished, some(end)) =>
          end < @until and may_stay(@member, campaign.trigger, entry.entered_at, end)
        (:removed, some(end)) => entry.entered_at < end < @until
          and may_stay(@member, campaign.trigger, entry.entered_at, end - 1)
          and entry.exit is some(exit)
          and exit.at == end
          and exit.is_true_of(@member, campaign.trigger)
        else => false
      }
    }
  }
}

// A member enters again in the first hour when they may, and at no other time.
pub spec fn Story.repeats_when_due(self, campaigns: [Campaign]) -> Bool {
  @entries_by_rank.size == campaigns.size and every rank, entries in @entries_by_rank {
    every index, entry in entries {
      entry.is_followed_at(
        entries.get(index + 1)?.entered_at,
        campaigns[rank].trigger,
        @member,
        @until,
      )
    }
  }
}

// Whatever their history, nobody is in a campaign twice at once, or enters it before their rest is
// over, or more often than it allows.
pub spec fn Story.repeats_within_limits(self, campaigns: [Campaign]) -> Bool {
  @entries_by_rank.size == campaigns.size and every rank, entries in @entries_by_rank {
    trigger = campaigns[rank].trigger
    entries.size
        <= (if trigger.event is :joins | :nears_renewal(_) { 1 } else { trigger.most_entries })
      and every index in 1..entries.size {
        (earlier, later) = (entries[index - 1], entries[index])
        earlier.ended_at is some(end)
          and earlier.entered_at <= end
          and later.entered_at - end >= trigger.rest_days * 24
      }
  }
}

pub fn run(plan: Plan, member: Member, until: Hour) -> Story {
  proved require plan.is_well_formed()

  // A run comes to an end. It can panic only if an hour overflows, in one of these sums.
  claim terminates
  claim never panics except [
    clock.hours_after,
    entry.event_hour,
    Member.first_idle_for,
    Member.workouts_in_last,
  ]

  // The story is this member's, and runs right up to `until`.
  claim result.member == member and result.until == until and result.mailbox.now == max(until, 0)

  // The mailbox's claims are about this plan's limits and this member's wish.
  claim result.mailbox.policy == plan.policy
  claim result.mailbox.unsubscribed_at == member.unsubscribed_at

  // The member first enters each campaign when its trigger fires, if it does.
  claim result.entries_by_rank.size == plan.campaigns().size
  claim every rank, campaign in plan.campaigns() {
    result.entries_by_rank[rank].first()?.entered_at
      == entry_hour(campaign.trigger.event, member, until)
  }

  claim result.repeats_when_due(plan.campaigns())
  claim result.repeats_within_limits(plan.campaigns())
  claim result.drops_for_cause(plan, plan.campaigns())
  claim result.drops_as_a_last_resort()
  claim result.sends_in_time(plan, plan.campaigns())
  claim result.keeps_set_times(plan)
  claim result.posts_as_wired(plan, plan.campaigns())
  claim result.has_true_statuses(plan, plan.campaigns())

  campaigns = plan.campaigns()
  var mailbox = Mailbox(plan.policy, member.unsubscribed_at)
  var entries_by_rank = enter(campaigns, member, until)
  spec entered = entries_by_rank
  loop {
    invariant are_in_step(entries_by_rank, mailbox, plan)
      and are_done_until(entries_by_rank, mailbox.now)
    invariant have_earned_statuses(entries_by_rank, plan, mailbox.now) and had_no_chance(mailbox, 0)
    invariant were_sent_in_time(mailbox.sent, entries_by_rank, plan)
    invariant began_rightly(entries_by_rank, campaigns, member, until)
      and 0 <= mailbox.now <= max(until, 0)
    invariant are_followed_up(entries_by_rank, campaigns, member, until, none)
    invariant have_same_first_entries(entries_by_rank, entered)

    mailbox.skip_to(next_busy_hour(entries_by_rank, until))
    if mailbox.now >= until { break }
    now = mailbox.now
    play_hour(plan, member, edit entries_by_rank, edit mailbox)
    spec played = entries_by_rank
    enter_again(campaigns, member, now, until, edit entries_by_rank)
    proof new_entries_are_in_step(played, entries_by_rank, mailbox, plan, campaigns, member)
  }

  proof pending_letters_are_from_latest_entries(entries_by_rank, mailbox, plan)
  proof drops_are_explained(entries_by_rank, mailbox, plan)
  Story { member, until, mailbox, entries_by_rank: entries_by_rank }
}

fn enter(campaigns: [Campaign], member: Member, until: Hour) -> List<List<Entry>> {
  claim began_rightly(result, campaigns, member, until)
  claim every rank, entries in result {
    entries.first()?.entered_at == entry_hour(campaigns[rank].trigger.event, member, until)
  }

  claim every rank, entries in result {
    entries.size <= 1 and every entry in entries {
      entry.rank == rank
        and entry.entry_index == 0
        and is_yet_to_begin(entry, campaigns[rank], member, -1)
    }
  }

  var entries_by_rank = List<List<Entry>>()
  for rank, campaign in campaigns {
    start = entry_hour(campaign.trigger.event, member, until)
    entries_by_rank.push(
      if start is some(hour) { [Entry(campaign, rank, 0, member, hour)] } else { [] }
    )
  }

  entries_by_rank
}

// A history is fixed, so the next entry is known as soon as the last one ends. Like the first, it
// waits at the trigger until its hour comes.
fn enter_again(
  campaigns: [Campaign],
  member: Member,
  now: Hour,
  until: Hour,
  edit entries_by_rank: List<List<Entry>>,
) {
  proved require began_rightly(entries_by_rank, campaigns, member, until)
  proved require are_followed_up(entries_by_rank, campaigns, member, until, now)
  claim began_rightly(entries_by_rank, campaigns, member, until)
  claim are_followed_up(entries_by_rank, campaigns, member, until, none)
  claim entries_by_rank.size == old entries_by_rank.size
    and every rank, entries in entries_by_rank {
      is_extended((old entries_by_rank)[rank], entries, rank, campaigns[rank], member, now)
    }

  for rank, edit entries in entries_by_rank {
    if entries.last() is some(latest)
        and latest.ended_at == now
        and latest.next_entry_hour(campaigns[rank].trigger, member, until) is some(hour) {
      entries.push(Entry(campaigns[rank], rank, entries.size, member, hour))
    }
  }
}

fn next_busy_hour(entries_by_rank: [List<Entry>], until: Hour) -> Hour {
  proved require every entries in entries_by_rank {
    every index in 0..entries.size - 1 { entries[index].status != :waiting }
  }

  claim result <= until and are_done_until(entries_by_rank, result)

  var soonest = until
  for entries in entries_by_rank {
    soonest = min(soonest, entries.last()?.next_hour() else until)
  }

  soonest
}

// Every campaign gets to post before anything is sent, so that their messages compete.
fn play_hour(
  plan: Plan,
  member: Member,
  edit entries_by_rank: List<List<Entry>>,
  edit mailbox: Mailbox,
) {
  proved require plan.is_well_formed()
  proved require are_in_step(entries_by_rank, mailbox, plan)
    and are_done_until(entries_by_rank, mailbox.now)
  proved require have_earned_statuses(entries_by_rank, plan, mailbox.now)
    and had_no_chance(mailbox, 0)
  proved require were_sent_in_time(mailbox.sent, entries_by_rank, plan)
  claim are_in_step(entries_by_rank, mailbox, plan) and are_done_until(entries_by_rank, mailbox.now)
  claim have_earned_statuses(entries_by_rank, plan, mailbox.now) and had_no_chance(mailbox, 0)
  claim carry_on_from(entries_by_rank, old entries_by_rank, old mailbox.now)
    and mailbox.now == old mailbox.now + 1
  claim were_sent_in_time(mailbox.sent, entries_by_rank, plan)

  now = mailbox.now
  for rank, edit entries in entries_by_rank {
    invariant are_in_step(entries_by_rank, mailbox, plan)
      and carry_on_from(entries_by_rank, old entries_by_rank, now)
    invariant have_earned_statuses(entries_by_rank, plan, now + 1) and had_no_chance(mailbox, rank)
    invariant mailbox.now == now
      and are_done_until(entries_by_rank, now)
      and are_ready_for_delivery(entries_by_rank[..rank], mailbox)

    proof pending_letters_are_from_latest_entries(entries_by_rank, mailbox, plan)
    if edit entries.last() is some(entry) { entry.begin_hour(plan, member, edit mailbox) }
  }

  proof pending_letters_are_from_latest_entries(entries_by_rank, mailbox, plan)
  winner = mailbox.deliver() else return
  prove were_sent_in_time(mailbox.sent, entries_by_rank, plan)
  prove are_in_step(entries_by_rank, mailbox, plan)
  if edit entries_by_rank[winner].last() is some(entry) {
    entry.move_on(plan, member, edit mailbox, now)
  }
}

pub fn Story.has_passed(self, outlet: Outlet) -> Bool {
  @entries_by_rank.any(entries => entries.any(entry => entry.trail.has(outlet)))
}

pub fn Story.has_reached(self, card: Int) -> Bool {
  @entries_by_rank.any(entries => entries.any(entry => entry.has_reached(card)))
}

// This is priority as the loser would check it. When a message goes, each one of higher priority
// that has come due has already been sent, or ran out of time in an earlier hour, or had its
// campaign ended by a workout.
pub proof fn no_message_makes_way_for_a_lower_one(
  story: Story,
  plan: Plan,
  campaigns: [Campaign],
  winner: Sent,
) {
  require story.drops_for_cause(plan, campaigns) and story.mailbox.sent.has(winner)
  require story.drops_as_a_last_resort()
  require story.mailbox.unsubscribed_at == story.member.unsubscribed_at
  claim every letter in story.mailbox.pending { not is_ahead_of(letter, winner) }
  claim every other in story.mailbox.sent {
    if is_ahead_of(other.letter, winner) { other.at < winner.at }
  }

  claim every drop in story.mailbox.dropped {
    if is_ahead_of(drop.letter, winner) {
      (plan.patience_at(drop.letter.card) is some(hours) and drop.letter.due + hours < winner.at)
        or (campaigns.get(drop.letter.rank)?.trigger.ends_on_workout == true
          and drop.at <= winner.at
          and story.member.workouts.has(drop.at))
    }
  }

  the_way_was_open(story.mailbox, winner)
}

spec fn is_ahead_of(letter: Letter, message: Sent) -> Bool {
  letter.rank < message.letter.rank and letter.due <= message.at
}

// This is a set time as the member would check it. Between their reaching the card and getting its
// message, the clock showed that time.
pub proof fn no_message_goes_before_its_time(story: Story, plan: Plan, message: Sent) {
  require story.keeps_set_times(plan) and story.mailbox.sent.has(message)
  claim if plan.find(message.letter.card)?.step is some(:message(card))
      and card.send_at is some(time) {
    any hour in message.letter.reached_at..=message.at { hour.floor_mod(24) == time }
  }
}
