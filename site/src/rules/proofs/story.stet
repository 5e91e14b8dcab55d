part of story

// Each journey is at its own place and agrees with the mailbox, and every letter is from one of
// them. Only a campaign's latest journey can be waiting.
spec fn are_in_step(journeys: [List<Journey>], mailbox: Mailbox, plan: Plan) -> Bool {
  (every rank, entries in journeys {
    every index, journey in entries {
      journey.rank == rank
        and journey.entry_index == index
        and (index == entries.size - 1 or journey.status != :waiting)
        and journey.follows_wires(plan)
        and journey.agrees_with(mailbox, plan)
        and journey.heeds(mailbox.unsubscribed_at)
    }
  })
    and (every letter in mailbox.held { has_entered(journeys, letter.rank, letter.entry_index) })
    and (every drop in mailbox.dropped {
      has_entered(journeys, drop.letter.rank, drop.letter.entry_index)
    })
    and every source: Source {
      has_entered(journeys, source.rank, source.entry_index) or mailbox.copies(source) == 0
    }
}

spec fn has_entered(journeys: [List<Journey>], rank: Int, entry_index: Int) -> Bool {
  0 <= rank < journeys.size and 0 <= entry_index < journeys[rank].size
}

// Each journey began at its trigger, with the right exit.
spec fn began_rightly(
  journeys: [List<Journey>],
  campaigns: [Campaign],
  member: Member,
  until: Hour,
) -> Bool {
  journeys.size == campaigns.size and every rank, entries in journeys {
    every journey in entries {
      journey.start() == campaigns[rank].id
        and journey.entered_at < until
        and journey.exits_in_time(member, campaigns[rank].trigger)
        and if journey.exit is some(exit) { exit.is_true_of(member, campaigns[rank].trigger) }
    }
  }
}

spec fn have_same_first_entries(journeys: [List<Journey>], before: [List<Journey>]) -> Bool {
  journeys.size == before.size and every rank, entries in journeys {
    entries.first()?.entered_at == before[rank].first()?.entered_at
  }
}

// Each journey has the next entry that it calls for, except that one which has just ended may not
// have been given it yet.
spec fn is_followed_up(
  entries: [Journey],
  trigger: Trigger,
  member: Member,
  until: Hour,
  just_now: Hour?,
) -> Bool {
  every index, journey in entries {
    if entries.get(index + 1) is some(next) {
      journey.leaves_room_for(next.entered_at, trigger)
        and journey.is_followed_at(next.entered_at, trigger, member, until)
    } else {
      journey.ended_at is none
        or journey.ended_at == just_now
        or journey.is_followed_at(none, trigger, member, until)
    }
  }
}

spec fn are_followed_up(
  journeys: [List<Journey>],
  campaigns: [Campaign],
  member: Member,
  until: Hour,
  just_now: Hour?,
) -> Bool {
  journeys.size == campaigns.size and every rank, entries in journeys {
    is_followed_up(entries, campaigns[rank].trigger, member, until, just_now)
  }
}

spec fn are_done_until(journeys: [List<Journey>], hour: Int) -> Bool {
  every entries in journeys {
    every journey in entries { journey.is_done_until(hour) }
  }
}

spec fn are_ready_for_delivery(journeys: [List<Journey>], mailbox: Mailbox) -> Bool {
  every entries in journeys {
    every journey in entries { journey.is_ready_for_delivery(mailbox) }
  }
}

// Each letter that ran out of time had no chance in its last hour. In the present hour, that has
// only happened to the first `ranks_done` campaigns.
spec fn had_no_chance(mailbox: Mailbox, ranks_done: Int) -> Bool {
  every drop in mailbox.dropped {
    if drop.reason == :expired {
      if drop.at == mailbox.now {
        drop.letter.rank < ranks_done and mailbox.is_closed_to(drop.letter.rank)
      } else {
        mailbox.was_closed_to(drop.letter.rank, drop.at)
      }
    }
  }
}

spec fn were_sent_in_time(sent: [Sent], journeys: [List<Journey>], plan: Plan) -> Bool {
  every message in sent {
    is_in_time(message.letter, message.at, plan)
      and is_due_as_set(message.letter, plan)
      and journey_at(journeys, message.letter.rank, message.letter.entry_index) is some(journey)
      and message.at < (journey.exit?.at else (message.at + 1))
  }
}

spec fn have_earned_statuses(journeys: [List<Journey>], plan: Plan, until: Int) -> Bool {
  every entries in journeys {
    every journey in entries { journey.has_earned_status(plan, until) }
  }
}

// These are the same journeys as before, though they may have got further, or ended in this hour.
spec fn carry_on_from(journeys: [List<Journey>], before: [List<Journey>], now: Hour) -> Bool {
  journeys.size == before.size and every rank, entries in journeys {
    entries.size == before[rank].size and every index, journey in entries {
      journey.entered_at == before[rank][index].entered_at
        and journey.exit == before[rank][index].exit
        and journey.start() == before[rank][index].start()
        and journey.entry_index == before[rank][index].entry_index
        and (journey.ended_at == before[rank][index].ended_at
          or (before[rank][index].ended_at is none and journey.ended_at == now))
    }
  }
}

// The journey is at its trigger, and has nothing to do until after this hour.
spec fn is_yet_to_begin(journey: Journey, campaign: Campaign, member: Member, now: Int) -> Bool {
  journey.card == campaign.id
    and journey.trail.is_empty()
    and journey.status == :waiting
    and journey.heeds(member.unsubscribed_at)
    and journey.is_done_until(now + 1)
    and journey.wakes_on_entering()
}

// These are the same journeys as before, and perhaps one more after the last has ended.
spec fn is_extended(
  before: [Journey],
  entries: [Journey],
  rank: Int,
  campaign: Campaign,
  member: Member,
  now: Int,
) -> Bool {
  before.size <= entries.size <= before.size + 1
    and (every index, journey in before { identical(entries[index], journey) })
    and if entries.get(before.size) is some(added) {
      before.last()?.ended_at == now
        and added.rank == rank
        and added.entry_index == before.size
        and is_yet_to_begin(added, campaign, member, now)
    }
}

proof fn new_entries_are_in_step(
  before: [List<Journey>],
  journeys: [List<Journey>],
  mailbox: Mailbox,
  plan: Plan,
  campaigns: [Campaign],
  member: Member,
) {
  require are_in_step(before, mailbox, plan) and mailbox.unsubscribed_at == member.unsubscribed_at
  require journeys.size == before.size and journeys.size == campaigns.size
  require every campaign in campaigns { plan.find(campaign.id) is not none }
  require every rank, entries in journeys {
    is_extended(before[rank], entries, rank, campaigns[rank], member, mailbox.now - 1)
  }

  claim are_in_step(journeys, mailbox, plan)
}

proof fn held_letters_are_from_latest_entries(
  journeys: [List<Journey>],
  mailbox: Mailbox,
  plan: Plan,
) {
  require are_in_step(journeys, mailbox, plan)
  claim every letter in mailbox.held {
    letter.rank < journeys.size
      and letter.entry_index == journeys[letter.rank].size - 1
      and journeys[letter.rank][letter.entry_index].is_held_up_by(letter, plan)
  }

  // A held letter's journey is waiting, so it can't be an earlier one.
  prove every letter in mailbox.held {
    has_entered(journeys, letter.rank, letter.entry_index)
      and journeys[letter.rank][letter.entry_index].is_held_up_by(letter, plan)
  }
}

proof fn drops_are_explained(journeys: [List<Journey>], mailbox: Mailbox, plan: Plan) {
  require are_in_step(journeys, mailbox, plan)
  claim every drop in mailbox.dropped {
    has_entered(journeys, drop.letter.rank, drop.letter.entry_index)
      and journeys[drop.letter.rank][drop.letter.entry_index].explains(drop, plan)
  }
}
