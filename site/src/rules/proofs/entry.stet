part of entry

// Nothing that should remove the member comes before the exit.
pub spec fn Entry.exits_in_time(self, member: Member, trigger: Trigger) -> Bool {
  every hour: Int {
    if hour < (@exit?.at else (hour + 1)) { may_stay(member, trigger, @entered_at, hour) }
  }
}

// The exit comes no later than the hour when the member unsubscribes, and isn't for lack of time.
pub spec fn Entry.heeds(self, unsubscribed_at: Hour?) -> Bool {
  @exit?.reason != :expired
    and if unsubscribed_at is some(cutoff) { @exit is some(exit) and exit.at <= cutoff }
}

// An entry in this hour would be within the trigger's limits.
pub spec fn Entry.leaves_room_for(self, hour: Int, trigger: Trigger) -> Bool {
  trigger.event is :goes_idle(_) | :logs_workout(_)
    and @entry_index + 1 < trigger.most_entries
    and @ended_at is some(end)
    and hour - end >= trigger.rest_days * 24
}

pub spec fn Entry.wakes_on_entering(self) -> Bool { @wakes_at == @entered_at }

// Nothing that this entry had to do before this hour is left undone.
pub spec fn Entry.is_done_until(self, hour: Int) -> Bool {
  if @status == :waiting { hour <= @wakes_at and hour <= (@exit?.at else hour) }
}

// The entry has done all that it had to in this hour, or its message is about to go.
pub spec fn Entry.is_ready_for_delivery(self, mailbox: Mailbox) -> Bool {
  @is_done_until(mailbox.now + 1)
    or (mailbox.is_about_to_send(@rank) and mailbox.now < (@exit?.at else (mailbox.now + 1)))
}

// An entry waits only where there's something to wait for, finishes only before its exit comes,
// and is removed only when it does.
pub spec fn Entry.has_earned_status(self, plan: Plan, until: Int) -> Bool {
  end = @ended_at
    else return if @trail.is_empty() { @wakes_at == @entered_at } else { plan.is_a_stop(@card) }
  end < until
    and if @status == :removed { @exit?.at == end } else { end < (@exit?.at else (end + 1)) }
}

// The letters that carry this entry's rank and index are the ones that it posted and dropped.
pub spec fn Entry.agrees_with(self, mailbox: Mailbox, plan: Plan) -> Bool {
  (every letter in mailbox.pending {
    if letter.is_of(@rank, @entry_index) { @is_waiting_for(letter, plan) }
  })
    and (every drop in mailbox.dropped {
      if drop.letter.is_of(@rank, @entry_index) { @explains(drop, plan) }
    })
    and every source: Source {
      if source.rank == @rank and source.entry_index == @entry_index {
        mailbox.copies(source) == @letters_owed(plan, source.card)
      }
    }
}

pub spec fn Entry.is_waiting_for(self, letter: Letter, plan: Plan) -> Bool {
  @status == :waiting
    and letter.card == @card
    and @entered_at <= letter.due
    and is_due_as_set(letter, plan)
    and plan.patience_at(@card) == @wakes_at - letter.due
}

pub spec fn Entry.explains(self, drop: Dropped, plan: Plan) -> Bool {
  is_in_time(drop.letter, drop.at, plan)
    and is_due_as_set(drop.letter, plan)
    and (has_run_out(drop, plan) or @exit == Exit { at: drop.at, reason: drop.reason })
}

// Between these two mailboxes, no other entry's letter was posted or dropped, and no time passed.
pub spec fn differ_only_for(
  rank: Rank,
  entry_index: Size,
  before: Mailbox,
  after: Mailbox,
) -> Bool {
  identical(after.sent, before.sent)
    and after.policy == before.policy
    and after.unsubscribed_at == before.unsubscribed_at
    and after.now == before.now
    and (every letter in before.pending { letter.rank == rank or after.has_pending(letter) })
    and (every letter in after.pending {
      letter.is_of(rank, entry_index) or before.has_pending(letter)
    })
    and (every drop in after.dropped {
      drop.letter.is_of(rank, entry_index) or before.dropped.has(drop)
    })
    and every source: Source {
      (source.rank == rank and source.entry_index == entry_index)
        or after.copies(source) == before.copies(source)
    }
}

// A trail that came to a card twice would have gone round in a circle.
proof fn a_trail_is_no_longer_than_the_plan(entry: Entry, plan: Plan) {
  require plan.has_no_loop() and entry.follows_wires(plan) and entry.status == :waiting
  claim entry.trail.size <= plan.cards.size

  ids = entry.trail.map(outlet => outlet.card)
  prove every later in 0..ids.size {
    every earlier in 0..later { ids[earlier] != ids[later] }
  } by {
    a_path_never_comes_back(plan, ids[earlier..=later])
  }

  pigeonhole(ids, id => id, plan.cards.map(card => card.id))
}

proof fn a_path_never_comes_back(plan: Plan, ids: [Int]) {
  require plan.has_no_loop() and ids.size > 1
  require every i in 1..ids.size { plan.leads(ids[i - 1], ids[i]) }
  claim ids[0] != ids[ids.size - 1]

  prove if ids[0] == ids[ids.size - 1] { plan.goes_round(Group { ids }) }
}
