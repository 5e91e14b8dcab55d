part of story

// Each entry is at its own place and agrees with the mailbox, and every letter is from one of
// them. Only a campaign's latest entry can be waiting.
spec fn are_in_step(entries_by_rank: [List<Entry>], mailbox: Mailbox, plan: Plan) -> Bool {
  (every rank, entries in entries_by_rank {
    every index, entry in entries {
      entry.rank == rank
        and entry.entry_index == index
        and (index == entries.size - 1 or entry.status != :waiting)
        and entry.follows_wires(plan)
        and entry.agrees_with(mailbox, plan)
        and entry.heeds(mailbox.unsubscribed_at)
    }
  })
    and (every letter in mailbox.pending {
      has_entered(entries_by_rank, letter.rank, letter.entry_index)
    })
    and (every drop in mailbox.dropped {
      has_entered(entries_by_rank, drop.letter.rank, drop.letter.entry_index)
    })
    and every source: Source {
      has_entered(entries_by_rank, source.rank, source.entry_index) or mailbox.copies(source) == 0
    }
}

spec fn has_entered(entries_by_rank: [List<Entry>], rank: Int, entry_index: Int) -> Bool {
  0 <= rank < entries_by_rank.size and 0 <= entry_index < entries_by_rank[rank].size
}

// Each entry began at its trigger, with the right exit.
spec fn began_rightly(
  entries_by_rank: [List<Entry>],
  campaigns: [Campaign],
  member: Member,
  until: Hour,
) -> Bool {
  entries_by_rank.size == campaigns.size and every rank, entries in entries_by_rank {
    every entry in entries {
      entry.start() == campaigns[rank].id
        and entry.entered_at < until
        and entry.exits_in_time(member, campaigns[rank].trigger)
        and if entry.exit is some(exit) { exit.is_true_of(member, campaigns[rank].trigger) }
    }
  }
}

spec fn have_same_first_entries(entries_by_rank: [List<Entry>], before: [List<Entry>]) -> Bool {
  entries_by_rank.size == before.size and every rank, entries in entries_by_rank {
    entries.first()?.entered_at == before[rank].first()?.entered_at
  }
}

// Each entry is followed by the next one that it calls for, except that one which has just ended
// may not have been given it yet.
spec fn is_followed_up(
  entries: [Entry],
  trigger: Trigger,
  member: Member,
  until: Hour,
  just_now: Hour?,
) -> Bool {
  every index, entry in entries {
    if entries.get(index + 1) is some(next) {
      entry.leaves_room_for(next.entered_at, trigger)
        and entry.is_followed_at(next.entered_at, trigger, member, until)
    } else {
      entry.ended_at is none
        or entry.ended_at == just_now
        or entry.is_followed_at(none, trigger, member, until)
    }
  }
}

spec fn are_followed_up(
  entries_by_rank: [List<Entry>],
  campaigns: [Campaign],
  member: Member,
  until: Hour,
  just_now: Hour?,
) -> Bool {
  entries_by_rank.size == campaigns.size and every rank, entries in entries_by_rank {
    is_followed_up(entries, campaigns[rank].trigger, member, until, just_now)
  }
}

spec fn are_done_until(entries_by_rank: [List<Entry>], hour: Int) -> Bool {
  every entries in entries_by_rank {
    every entry in entries { entry.is_done_until(hour) }
  }
}

spec fn are_ready_for_delivery(entries_by_rank: [List<Entry>], mailbox: Mailbox) -> Bool {
  every entries in entries_by_rank {
    every entry in entries { entry.is_ready_for_delivery(mailbox) }
  }
}

// Each letter that ran out of time had no chance in its last hour. In the present hour, that has
// only happened to the first `ranks_done` campaigns.
spec fn had_no_chance(mailbox: Mailbox, ranks_done: Int) -> Bool {
  every drop in mailbox.dropped {
    if drop.reason == :expired {
      if drop.at == mailbox.now {
        drop.letter.rank < ranks_done and mailbox.is_about_to_block(drop.letter.rank)
      } else {
        mailbox.was_blocked(drop.letter.rank, drop.at)
      }
    }
  }
}

spec fn were_sent_in_time(sent: [Sent], entries_by_rank: [List<Entry>], plan: Plan) -> Bool {
  every message in sent {
    is_in_time(message.letter, message.at, plan)
      and is_due_as_set(message.letter, plan)
      and entry_at(entries_by_rank, message.letter.rank, message.letter.entry_index) is some(entry)
      and message.at < (entry.exit?.at else (message.at + 1))
  }
}

spec fn have_earned_statuses(entries_by_rank: [List<Entry>], plan: Plan, until: Int) -> Bool {
  every entries in entries_by_rank {
    every entry in entries { entry.has_earned_status(plan, until) }
  }
}

// These are the same entries as before, though they may have got further, or ended in this hour.
spec fn carry_on_from(entries_by_rank: [List<Entry>], before: [List<Entry>], now: Hour) -> Bool {
  entries_by_rank.size == before.size and every rank, entries in entries_by_rank {
    entries.size == before[rank].size and every index, entry in entries {
      entry.entered_at == before[rank][index].entered_at
        and entry.exit == before[rank][index].exit
        and entry.start() == before[rank][index].start()
        and entry.entry_index == before[rank][index].entry_index
        and (entry.ended_at == before[rank][index].ended_at
          or (before[rank][index].ended_at is none and entry.ended_at == now))
    }
  }
}

// The entry is at its trigger, and has nothing to do until after this hour.
spec fn is_yet_to_begin(entry: Entry, campaign: Campaign, member: Member, now: Int) -> Bool {
  entry.card == campaign.id
    and entry.trail.is_empty()
    and entry.status == :waiting
    and entry.heeds(member.unsubscribed_at)
    and entry.is_done_until(now + 1)
    and entry.wakes_on_entering()
}

// These are the same entries as before, and perhaps one more after the last has ended.
spec fn is_extended(
  before: [Entry],
  entries: [Entry],
  rank: Int,
  campaign: Campaign,
  member: Member,
  now: Int,
) -> Bool {
  before.size <= entries.size <= before.size + 1
    and (every index, entry in before { identical(entries[index], entry) })
    and if entries.get(before.size) is some(added) {
      before.last()?.ended_at == now
        and added.rank == rank
        and added.entry_index == before.size
        and is_yet_to_begin(added, campaign, member, now)
    }
}

proof fn new_entries_are_in_step(
  before: [List<Entry>],
  entries_by_rank: [List<Entry>],
  mailbox: Mailbox,
  plan: Plan,
  campaigns: [Campaign],
  member: Member,
) {
  require are_in_step(before, mailbox, plan) and mailbox.unsubscribed_at == member.unsubscribed_at
  require entries_by_rank.size == before.size and entries_by_rank.size == campaigns.size
  require every campaign in campaigns { plan.find(campaign.id) is not none }
  require every rank, entries in entries_by_rank {
    is_extended(before[rank], entries, rank, campaigns[rank], member, mailbox.now - 1)
  }

  claim are_in_step(entries_by_rank, mailbox, plan)
}

proof fn pending_letters_are_from_latest_entries(
  entries_by_rank: [List<Entry>],
  mailbox: Mailbox,
  plan: Plan,
) {
  require are_in_step(entries_by_rank, mailbox, plan)
  claim every letter in mailbox.pending {
    letter.rank < entries_by_rank.size
      and letter.entry_index == entries_by_rank[letter.rank].size - 1
      and entries_by_rank[letter.rank][letter.entry_index].is_waiting_for(letter, plan)
  }

  // A pending letter's entry is waiting, so it can't be an earlier one.
  prove every letter in mailbox.pending {
    has_entered(entries_by_rank, letter.rank, letter.entry_index)
      and entries_by_rank[letter.rank][letter.entry_index].is_waiting_for(letter, plan)
  }
}

proof fn drops_are_explained(entries_by_rank: [List<Entry>], mailbox: Mailbox, plan: Plan) {
  require are_in_step(entries_by_rank, mailbox, plan)
  claim every drop in mailbox.dropped {
    has_entered(entries_by_rank, drop.letter.rank, drop.letter.entry_index)
      and entries_by_rank[drop.letter.rank][drop.letter.entry_index].explains(drop, plan)
  }
}
