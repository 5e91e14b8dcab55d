part of story

// Each journey is at its own rank and agrees with the mailbox, and no other rank has a letter.
spec fn are_in_step(journeys: [Journey?], mailbox: Mailbox, plan: Plan) -> Bool {
  (every rank, place in journeys {
    if place is some(journey) {
      journey.rank == rank
        and journey.follows_wires(plan)
        and journey.agrees_with(mailbox, plan)
        and journey.heeds(mailbox.unsubscribed_at)
    }
  })
    and (every letter in mailbox.held { has_entered(journeys, letter.rank) })
    and (every drop in mailbox.dropped { has_entered(journeys, drop.letter.rank) })
    and every rank: Int {
      every card: Int {
        has_entered(journeys, rank) or mailbox.copies(rank, card) == 0
      }
    }
}

spec fn has_entered(journeys: [Journey?], rank: Int) -> Bool {
  0 <= rank < journeys.size and journeys[rank] is not none
}

spec fn are_done_until(journeys: [Journey?], hour: Int) -> Bool {
  every place in journeys {
    if place is some(journey) { journey.is_done_until(hour) }
  }
}

spec fn are_ready_for_delivery(journeys: [Journey?], mailbox: Mailbox) -> Bool {
  every place in journeys {
    if place is some(journey) { journey.is_ready_for_delivery(mailbox) }
  }
}

// Each letter that ran out of time had no chance in its last hour. In the present hour, that has
// only happened to the first `ranks_done` campaigns.
spec fn had_no_chance(mailbox: Mailbox, ranks_done: Int) -> Bool {
  every drop in mailbox.dropped {
    if drop.reason == :expired {
      if drop.at == mailbox.now {
        drop.letter.rank < ranks_done and mailbox.is_closed_to(drop.letter.rank)
      } else {
        mailbox.was_closed_to(drop.letter.rank, drop.at)
      }
    }
  }
}

spec fn were_sent_in_time(sent: [Sent], journeys: [Journey?], plan: Plan) -> Bool {
  every message in sent {
    is_in_time(message.letter, message.at, plan)
      and journeys.get(message.letter.rank) is some(some(journey))
      and message.at < (journey.exit?.at else (message.at + 1))
  }
}

spec fn have_earned_statuses(journeys: [Journey?], plan: Plan, until: Int) -> Bool {
  every place in journeys {
    if place is some(journey) { journey.has_earned_status(plan, until) }
  }
}

// These are the same journeys as before, though they may have got further.
spec fn carry_on_from(journeys: [Journey?], before: [Journey?]) -> Bool {
  journeys.size == before.size and every rank, place in journeys {
    place?.entered_at == before[rank]?.entered_at
      and place?.exit == before[rank]?.exit
      and place?.start() == before[rank]?.start()
  }
}
