part of mailbox

spec fn overtook(winner: Sent, other: Letter, pending_until: Hour) -> Bool {
  other.rank < winner.letter.rank and other.due <= winner.at < pending_until
}

// No reason is needed from the `cutoff` on, when the member has unsubscribed.
spec fn Letter.was_held_for_cause(
  self,
  until: Int,
  policy: Policy,
  cutoff: Hour?,
  sent: [Sent],
) -> Bool {
  every hour in @due..min(until, cutoff else until) {
    @obstacle_at(hour) is some(obstacle) and obstacle.stood_in_the_way(@rank, hour, policy, sent)
  }
}

spec fn Letter.obstacle_at(self, hour: Int) -> Obstacle? {
  opaque
  @holds.last_where(hold => hold.since <= hour)?.obstacle
}

spec fn Obstacle.stood_in_the_way(
  self,
  rank: Rank,
  hour: Hour,
  policy: Policy,
  sent: [Sent],
) -> Bool {
  opaque
  match self {
    :quiet_hours => policy.is_quiet(hour)
    :cap_reached => sent.count(message => 0 < hour - message.at < 7 * 24) >= policy.weekly_cap
    :outranked(winner) => winner < rank
      and any message in sent { message.at == hour and message.letter.rank == winner }
  }
}

// Whether a letter of this rank couldn't go in an hour that has been played, since that was a quiet
// one, or the cap was full, or a higher priority went in it.
pub spec fn Mailbox.was_blocked(self, rank: Rank, hour: Hour) -> Bool {
  @policy.is_quiet(hour)
    or @sent.count(message => 0 < hour - message.at < 7 * 24) >= @policy.weekly_cap
    or any message in @sent { message.at == hour and message.letter.rank < rank }
}

// Whether this obstacle really blocked the rank in that hour. A full cap comes before any other.
pub spec fn Mailbox.is_the_reason_to_give(
  self,
  obstacle: Obstacle,
  rank: Rank,
  hour: Hour,
) -> Bool {
  obstacle.stood_in_the_way(rank, hour, @policy, @sent)
    and (obstacle == :cap_reached
      or not Obstacle.cap_reached.stood_in_the_way(rank, hour, @policy, @sent))
}

// Whether a letter of this rank would be blocked if the present hour ended now.
pub spec fn Mailbox.is_about_to_block(self, rank: Rank) -> Bool {
  @is_subscribed()
    and (not @is_open() or any letter in @pending { letter.due <= @now and letter.rank < rank })
}

// One card, in one entry into one campaign.
pub data Source { rank: Int, entry_index: Int, card: Int }

// How many letters have been posted from there, whatever became of them.
pub spec fn Mailbox.copies(self, source: Source) -> Int {
  opaque
  @pending.count(letter => letter.is_from(source))
    + @sent.count(message => message.letter.is_from(source))
    + @dropped.count(drop => drop.letter.is_from(source))
}

pub spec fn Mailbox.has_same_letters(self, other: Mailbox) -> Bool {
  every source: Source { @copies(source) == other.copies(source) }
}

spec fn Letter.is_from(self, source: Source) -> Bool {
  @rank == source.rank and @entry_index == source.entry_index and @card == source.card
}

pub spec fn Letter.is_of(self, rank: Int, entry_index: Int) -> Bool {
  @rank == rank and @entry_index == entry_index
}

// A letter stays the same one as it gathers holds.
pub spec fn Mailbox.has_pending(self, letter: Letter) -> Bool {
  any other in @pending {
    other.rank == letter.rank
      and other.entry_index == letter.entry_index
      and other.card == letter.card
      and other.reached_at == letter.reached_at
      and other.due == letter.due
  }
}

// This is the cap as a member would check it: pick any seven days, and count.
pub proof fn no_week_is_over_the_cap(mailbox: Mailbox, start: Hour) {
  claim mailbox.sent.count(message => start <= message.at < start + 7 * 24)
    <= mailbox.policy.weekly_cap

  spacing_limits_a_week(mailbox.sent, mailbox.policy.weekly_cap, start)
}

// In an hour when a message went, the way was open for any of higher priority.
pub proof fn the_way_was_open(mailbox: Mailbox, winner: Sent) {
  require mailbox.sent.has(winner)
  claim every rank in 0..winner.letter.rank { not mailbox.was_blocked(rank, winner.at) }

  start = winner.at - 167
  spacing_limits_a_week(mailbox.sent, mailbox.policy.weekly_cap, start)

  // The winner is one of its week's messages, so those before it hadn't filled the cap.
  prove mailbox.sent.count(message => 0 < winner.at - message.at < 7 * 24)
    < mailbox.sent.count(message => start <= message.at < start + 7 * 24)
}

proof fn spacing_limits_a_week(sent: [Sent], cap: Size, start: Hour) {
  require every later in 0..sent.size {
    every earlier in 0..later { sent[earlier].at < sent[later].at }
  }

  require every i in cap..sent.size { sent[i].at - sent[i - cap].at >= week }
  claim sent.count(message => start <= message.at < start + 7 * 24) <= cap

  if sent.size <= cap { return }
  if sent[sent.size - 1].at >= start + week {
    spacing_limits_a_week(sent[..sent.size - 1], cap, start)
  } else {
    // All but the last `cap` messages came before this week began.
    split = sent.size - cap
    prove every message in sent[..split] { message.at < start }
  }
}

// The messages before `end` are those sent before this hour. Its week has all of them from `oldest`
// on if it has that one, and otherwise it has fewer.
proof fn one_message_decides_the_week(sent: [Sent], oldest: Size, end: Size, hour: Hour) {
  require every later in 0..sent.size {
    every earlier in 0..later { sent[earlier].at < sent[later].at }
  }

  require oldest < end <= sent.size
  require every i, message in sent { (i < end) == (message.at < hour) }
  claim (sent.count(message => 0 < hour - message.at < 7 * 24) >= end - oldest)
    == (hour - sent[oldest].at < week)

  if hour - sent[oldest].at < week {
    prove sent[oldest..end].count(it => 0 < hour - it.at < 7 * 24) == end - oldest
  } else {
    count_join(sent[..oldest + 1], sent[oldest + 1..end], it => 0 < hour - it.at < 7 * 24)
  }
}
