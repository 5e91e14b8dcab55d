// Puts a member's mailbox into words, with the reasons for each delay and each drop.
import ./clock { Hour, span_text, time_text }
import ./mailbox { DropReason, Letter, Mailbox, Obstacle, Sent }
import ./plan { Campaign, Plan }
import ./wording { list_text }

pub table Fate | label: Str {
  on_time      | "Sent"
  late         | "Delayed"
  dropped      | "Dropped"
  held         | "Still held"
  scheduled    | "Scheduled"
}

// One line of an inbox. `at` is when the letter met its fate, or the present if it's still held, or
// its time if it's scheduled. If its hold ran out, `last_obstacle` is what stopped it in that hour.
pub data Line {
  letter: Letter,
  fate: Fate,
  at: Hour,
  drop_reason: DropReason? = none,
  last_obstacle: Obstacle? = none,
}

pub fn lines(mailbox: Mailbox, plan: Plan) -> List<Line> {
  // Every dropped letter is listed, with when and why.
  claim every drop in mailbox.dropped {
    any line in result {
      line.letter == drop.letter and line.at == drop.at and line.drop_reason == drop.reason
    }
  }

  // A letter whose hold ran out has the true reason for its last hour, and no other has one. It
  // was always blocked in that hour, by `Story.drops_as_a_last_resort`.
  claim every line in result {
    if line.drop_reason == :expired and mailbox.was_blocked(line.letter.rank, line.at) {
      line.last_obstacle is some(obstacle)
        and mailbox.is_the_reason_to_give(obstacle, line.letter.rank, line.at)
    } else {
      line.last_obstacle is none
    }
  }

  sent = mailbox.sent.map(message => {
    fate: Fate = if message.is_late() { :late } else { :on_time }
    Line { letter: message.letter, fate, at: message.at }
  })

  dropped = mailbox.dropped.map(drop => {
    last_obstacle = if drop.reason == :expired {
      mailbox.obstacle_to(drop.letter.rank, drop.at)
    } else {
      none
    }

    Line {
      letter: drop.letter,
      fate: :dropped,
      at: drop.at,
      drop_reason: drop.reason,
      last_obstacle,
    }
  })

  // A letter that follows one sent in the hour just played isn't due yet, so nothing has held it.
  overdue = mailbox.pending.filter(letter => letter.due < mailbox.now)
  held = overdue.map(letter => Line { letter, fate: :held, at: mailbox.now })

  scheduled = mailbox.pending
    .filter(letter => letter.due >= mailbox.now and plan.send_time_at(letter.card) is not none)
    .map(letter => Line { letter, fate: :scheduled, at: letter.due })

  (dropped + sent + held + scheduled).sorted_by(line => line.at)
}

pub fn Line.reasons(self, mailbox: Mailbox, campaigns: [Campaign]) -> List<Text> {
  var reasons = List<Text>()
  for position, hold in @letter.holds {
    end = @letter.holds.get(position + 1)?.since else @at
    cause = obstacle_text(hold.obstacle, hold.since, mailbox, campaigns)
    reasons.push(hold_text(hold.obstacle, cause, span_text(end - hold.since)))
  }

  if @drop_reason is some(reason) { reasons.push(drop_text(reason)) }
  if @last_obstacle is some(obstacle) {
    reasons.push(last_hour_text(obstacle, obstacle_text(obstacle, @at, mailbox, campaigns)))
  }

  reasons
}

table hold_text(obstacle: Obstacle, cause: Str, span: Str) -> Text {
  :quiet_hours or :cap_reached | _ | _ => "Held {span} by {cause}."
  :outranked(_)                | _ | _ => "Held {span} behind {cause}."
}

table last_hour_text(obstacle: Obstacle, cause: Str) -> Text {
  :quiet_hours or :cap_reached | _ => "In its last hour, it was stopped by {cause}."
  :outranked(_)                | _ => "{cause}, took its last hour."
}

table drop_text(reason: DropReason) -> Str {
  :expired      => "It was dropped, since it may wait no longer than that."
  :unsubscribed => "It was dropped when the member unsubscribed."
  :worked_out   => "It was dropped when a workout ended the campaign."
}

// Names the obstacle, as it stood in this hour.
fn obstacle_text(obstacle: Obstacle, hour: Hour, mailbox: Mailbox, campaigns: [Campaign]) -> Text {
  policy = mailbox.policy
  match obstacle {
    :quiet_hours => "quiet hours, {time_text(policy.quiet_from)} to {time_text(policy.quiet_until)}"
    :outranked(rank) => "{campaigns[rank].trigger.name}, which has a higher priority"
    :cap_reached if policy.weekly_cap == 0 => "the weekly cap, which allows no messages"
    :cap_reached => "the weekly cap, after {senders_text(mailbox.cap_fillers(hour), campaigns)}"
  }
}

// Who sent these, as in "3 from Welcome and 1 from Renewal".
fn senders_text(messages: [Sent], campaigns: [Campaign]) -> Text {
  var shares = List<Text>()
  for rank, campaign in campaigns {
    count = messages.count(message => message.letter.rank == rank)
    if count > 0 { shares.push("{count} from {campaign.trigger.name}") }
  }

  list_text(shares)
}
