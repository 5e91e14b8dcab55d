part of story

// Each journey is at its own place and agrees with the mailbox, and every letter is from one of
// them. Only a campaign's latest journey can be waiting.
spec fn are_in_step(journeys: [List<Journey>], mailbox: Mailbox, plan: Plan) -> Bool {
  (every rank, entries in journeys {
    every index, journey in entries {
      journey.rank == rank
        and journey.entry_index == index
        and (index == entries.size - 1 or journey.status != :waiting)
        and journey.follows_wires(plan)
        and journey.agrees_with(mailbox, plan)
        and journey.heeds(mailbox.unsubscribed_at)
    }
  })
    and (every letter in mailbox.held { has_entered(journeys, letter.rank, letter.entry_index) })
    and (every drop in mailbox.dropped {
      has_entered(journeys, drop.letter.rank, drop.letter.entry_index)
    })
    and every source: Source {
      has_entered(journeys, source.rank, source.entry_index) or mailbox.copies(source) == 0
    }
}

spec fn has_entered(journeys: [List<Journey>], rank: Int, entry_index: Int) -> Bool {
  0 <= rank < journeys.size and 0 <= entry_index < journeys[rank].size
}

// Each journey began at its trigger with the right exit, and each first one in the right hour.
spec fn began_rightly(
  journeys: [List<Journey>],
  campaigns: [Campaign],
  member: Member,
  until: Hour,
) -> Bool {
  journeys.size == campaigns.size and every rank, entries in journeys {
    entries.first()?.entered_at == entry_hour(campaigns[rank].trigger.event, member, until)
      and every journey in entries {
        journey.start() == campaigns[rank].id
          and journey.entered_at < until
          and journey.exits_in_time(member, campaigns[rank].trigger)
          and if journey.exit is some(exit) {
            exit.at > journey.entered_at and exit.is_true_of(member, campaigns[rank].trigger)
          }
      }
  }
}

spec fn are_done_until(journeys: [List<Journey>], hour: Int) -> Bool {
  every entries in journeys {
    every journey in entries { journey.is_done_until(hour) }
  }
}

spec fn are_ready_for_delivery(journeys: [List<Journey>], mailbox: Mailbox) -> Bool {
  every entries in journeys {
    every journey in entries { journey.is_ready_for_delivery(mailbox) }
  }
}

// Each letter that ran out of time had no chance in its last hour. In the present hour, that has
// only happened to the first `ranks_done` campaigns.
spec fn had_no_chance(mailbox: Mailbox, ranks_done: Int) -> Bool {
  every drop in mailbox.dropped {
    if drop.reason == :expired {
      if drop.at == mailbox.now {
        drop.letter.rank < ranks_done and mailbox.is_closed_to(drop.letter.rank)
      } else {
        mailbox.was_closed_to(drop.letter.rank, drop.at)
      }
    }
  }
}

spec fn were_sent_in_time(sent: [Sent], journeys: [List<Journey>], plan: Plan) -> Bool {
  every message in sent {
    is_in_time(message.letter, message.at, plan)
      and journey_at(journeys, message.letter.rank, message.letter.entry_index) is some(journey)
      and message.at < (journey.exit?.at else (message.at + 1))
  }
}

spec fn have_earned_statuses(journeys: [List<Journey>], plan: Plan, until: Int) -> Bool {
  every entries in journeys {
    every journey in entries { journey.has_earned_status(plan, until) }
  }
}

// These are the same journeys as before, though they may have got further.
spec fn carry_on_from(journeys: [List<Journey>], before: [List<Journey>]) -> Bool {
  journeys.size == before.size and every rank, entries in journeys {
    entries.size == before[rank].size and every index, journey in entries {
      journey.entered_at == before[rank][index].entered_at
        and journey.exit == before[rank][index].exit
        and journey.start() == before[rank][index].start()
    }
  }
}
