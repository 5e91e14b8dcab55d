// Every message to a member goes through that member's Mailbox. Other files can't write its fields,
// so the claims on it hold whatever the campaigns ask for.
import ./clock { Hour, hours_after, week }
import ./policy { Policy }

part proofs/mailbox

// A campaign's place in the order of priority, where 0 is the highest.
pub type Rank = Size

pub type Obstacle = quiet_hours | cap_reached | outranked(by: Rank)
pub type DropReason = unsubscribed | worked_out | expired

// A hold lasts until the letter's next one, or until the letter is sent or dropped.
pub data Hold { since: Hour, obstacle: Obstacle }

// One member's copy of the message on a card. `entry_index` is 0 in their first entry into the
// campaign, 1 in their second, and so on. `reached_at` is when they came to the card.
pub data Letter {
  rank: Rank,
  entry_index: Size,
  card: Int,
  reached_at: Hour,
  due: Hour,
  holds: List<Hold> = [],
}

pub data Sent { letter: Letter, at: Hour }
pub data Dropped { letter: Letter, at: Hour, reason: DropReason }

pub fn Sent.is_late(self) -> Bool { @at > @letter.due }

// A letter is pending from when it's posted until it's sent or dropped. Until it's due it competes
// with no other, and from then on it's held for each hour that it can't go.
pub type Mailbox {
  pub readonly policy: Policy,
  pub readonly unsubscribed_at: Hour?,
  pub readonly now: Hour = 0,
  pub readonly pending: List<Letter> = [],
  pub readonly sent: List<Sent> = [],
  pub readonly dropped: List<Dropped> = [],
}
  // Nothing is sent once the member has unsubscribed.
  claim if @unsubscribed_at is some(cutoff) {
    every message in @sent { message.at < cutoff }
  }
  // Nothing is sent during quiet hours.
  claim every message in @sent { not @policy.is_quiet(message.at) }
  // Any run of one more message than the cap spans at least a week.
  claim every i in @policy.weekly_cap..@sent.size {
    @sent[i].at - @sent[i - @policy.weekly_cap].at >= week
  }
  // Nothing is sent while a message of higher priority is due, whether that one is still pending,
  // was sent later or was dropped later.
  claim every winner in @sent {
    every other in @pending { not overtook(winner, other, @now) }
  }
  claim every winner in @sent {
    every other in @sent { not overtook(winner, other.letter, other.at) }
  }
  claim every winner in @sent {
    every other in @dropped { not overtook(winner, other.letter, other.at) }
  }
  // Messages are sent in order, at most one an hour, and never before they're due.
  claim every later in 0..@sent.size {
    every earlier in 0..later { @sent[earlier].at < @sent[later].at }
  }
  claim every message in @sent { message.letter.due <= message.at < @now }
  claim @now >= 0 and every message in @sent { message.at >= 0 }
  claim every letter in @pending { letter.holds.all(hold => letter.due <= hold.since <= @now) }
  claim every drop in @dropped { drop.at <= @now }
  // Each hour that a letter lost has a reason noted, and the reason is true.
  claim every letter in @pending {
    letter.was_held_for_cause(@now, @policy, @unsubscribed_at, @sent)
  }
  claim every message in @sent {
    message.letter.was_held_for_cause(message.at, @policy, @unsubscribed_at, @sent)
  }
  claim every drop in @dropped {
    drop.letter.was_held_for_cause(drop.at, @policy, @unsubscribed_at, @sent)
  }
  // A campaign has at most one letter pending.
  claim every later in 0..@pending.size {
    every earlier in 0..later { @pending[earlier].rank != @pending[later].rank }
  }

pub fn Mailbox.new(policy: Policy, unsubscribed_at: Hour?) -> Mailbox {
  claim every source: Source { result.copies(source) == 0 }

  Mailbox { policy, unsubscribed_at }
}

// Passes over hours in which there's nothing to send, and so stops early if a letter comes due.
pub fn Mailbox.skip_to(edit self, hour: Hour) {
  claim identical(self, Mailbox { ..old self, now: @now })
  claim @now == old @now or old @now < @now <= hour
  claim @now == old @now or @now == hour or @pending.any(letter => letter.due == @now)
  claim @has_same_letters(old self)

  var stop = hour
  for letter in @pending { stop = min(stop, letter.due) }
  if stop > @now { @now = stop }
}

pub fn Mailbox.post(edit self, letter: Letter) {
  proved require every other in @pending { other.rank != letter.rank }
  proved require letter.due >= @now and letter.holds.is_empty()
  claim identical(self, Mailbox { ..old self, pending: @pending })
  claim @pending == old @pending + [letter]
  claim every source: Source {
    @copies(source) == (old self).copies(source) + Int(letter.is_from(source))
  }

  @pending.push(letter)
}

// Drops the letter that this campaign has pending, if it has one.
pub fn Mailbox.withdraw(edit self, rank: Rank, reason: DropReason) {
  claim @pending.size + @dropped.size == old @pending.size + old @dropped.size
  claim @has_same_letters(old self)
  claim identical(self, Mailbox { ..old self, pending: @pending, dropped: @dropped })
  claim every letter in @pending { (old self).has_pending(letter) }

  // This campaign's letter is dropped, and no other's.
  claim every letter in @pending { letter.rank != rank }
  claim every letter in old @pending { letter.rank == rank or @has_pending(letter) }
  claim every drop in @dropped {
    (old @dropped).has(drop)
      or (drop.letter.rank == rank
        and drop.at == @now
        and drop.reason == reason
        and (old self).has_pending(drop.letter))
  }

  position = @pending.find_where(letter => letter.rank == rank) else return
  @dropped.push(Dropped { letter: @pending.remove(position), at: @now, reason })
}

// Ends the hour. Of the letters that are due, the one with the highest priority is sent if the
// rules allow it, and each of the others notes what held it up. Returns the rank of the campaign
// whose letter went.
pub fn Mailbox.deliver(edit self) -> Rank? {
  // A letter is never held back without a reason, and none is lost.
  claim (result is not none) == old (@pending.any(letter => letter.due <= @now) and @is_open())
  claim @sent.size == old @sent.size + Int(result is not none)
  claim @pending.size + @sent.size == old @pending.size + old @sent.size
  claim @has_same_letters(old self)
  claim every letter in @pending { (old self).has_pending(letter) }
  claim every message in @sent {
    (old @sent).has(message)
      or (message.at == old @now
        and result == message.letter.rank
        and (old self).has_pending(message.letter))
  }

  claim @now == old @now + 1 and identical(@dropped, old @dropped)
  claim if result is some(rank) {
    @sent.last()?.letter.rank == rank
      and (old @pending).any(letter => letter.rank == rank)
      and (old @pending).all(letter => letter.due > old @now or letter.rank >= rank)
      and @pending.all(letter => letter.rank != rank)
  }

  // What was blocked stays so, and each rank that was about to be blocked in this hour now was.
  claim every drop in @dropped {
    if (old self).was_blocked(drop.letter.rank, drop.at) { @was_blocked(drop.letter.rank, drop.at) }
  }

  claim every rank: Rank {
    if (old self).is_about_to_block(rank) { @was_blocked(rank, old @now) }
  }

  var winner: Rank? = none
  if @limit_at(@now) is some(limit) {
    note_hold(edit @pending, limit, @now)
  } else if @is_subscribed() and first_in_line(@pending, @now) is some(position) {
    letter = @pending.remove(position)
    winner = letter.rank
    note_hold(edit @pending, :outranked(letter.rank), @now)
    @sent.push(Sent { letter, at: @now })
  }

  @now = hours_after(@now, 1)
  winner
}

// Whether this campaign's letter would go, if the hour ended now.
pub fn Mailbox.is_about_to_send(self, rank: Rank) -> Bool {
  @pending.any(letter => letter.due <= @now and letter.rank == rank)
    and not @pending.any(letter => letter.due <= @now and letter.rank < rank)
    and @is_open()
}

// What kept a letter of this rank from going in an hour that has been played, if anything did.
pub fn Mailbox.obstacle_to(self, rank: Rank, hour: Hour) -> Obstacle? {
  claim (result is not none) == @was_blocked(rank, hour)
  claim if result is some(obstacle) { @is_the_reason_to_give(obstacle, rank, hour) }

  if @limit_at(hour) is some(limit) { return limit }
  winner = try @sent.first_where(message => message.at == hour and message.letter.rank < rank)
  :outranked(winner.letter.rank)
}

// The messages that left no room under the cap in this hour.
pub fn Mailbox.cap_fillers(self, hour: Hour) -> [Sent] {
  require @is_full(hour)

  end = @count_sent_before(hour)
  @sent[end - @policy.weekly_cap..end]
}

// Whether the rules let a message go in the present hour.
fn Mailbox.is_open(self) -> Bool { @is_subscribed() and @limit_at(@now) is none }

// Which of the policy's limits lets no message go in this hour. If both do, it's the cap.
fn Mailbox.limit_at(self, hour: Hour) -> Obstacle? {
  if @is_full(hour) { :cap_reached } else if @policy.is_quiet(hour) { :quiet_hours } else { none }
}

fn Mailbox.is_subscribed(self) -> Bool {
  claim result or (@unsubscribed_at is some(hour) and hour <= @now)

  cutoff = @unsubscribed_at else return true
  @now < cutoff
}

// Whether the week before this hour has as many messages as the cap allows.
fn Mailbox.is_full(self, hour: Hour) -> Bool {
  claim result == (@sent.count(message => 0 < hour - message.at < 7 * 24) >= @policy.weekly_cap)

  cap = @policy.weekly_cap
  if cap == 0 { return true }
  end = @count_sent_before(hour)
  if end < cap { return false }

  oldest = end - cap
  proof one_message_decides_the_week(@sent, oldest, end, hour)
  hour - @sent[oldest].at < week
}

fn Mailbox.count_sent_before(self, hour: Hour) -> Size {
  claim result <= @sent.size
  claim every i, message in @sent { (i < result) == (message.at < hour) }

  // A run asks this in every hour, and always about the present, which needs no search.
  if hour >= @now { return @sent.size }
  latest = @sent.find_last_where(message => message.at < hour) else return 0
  latest + 1
}

// This is none if no letter is due.
fn first_in_line(letters: [Letter], now: Hour) -> Size? {
  claim if result is some(first) { first < letters.size and letters[first].due <= now }
  claim every letter in letters {
    if letter.due <= now { result is some(first) and letters[first].rank <= letter.rank }
  }

  var first: Size? = none
  for position, letter in letters {
    if letter.due > now { continue }
    if first is some(best) and letters[best].rank <= letter.rank { continue }
    first = position
  }

  first
}

fn note_hold(edit letters: List<Letter>, obstacle: Obstacle, now: Hour) {
  proved require every letter in letters {
    letter.holds.all(hold => letter.due <= hold.since <= now)
  }

  claim every letter in letters { letter.holds.all(hold => letter.due <= hold.since <= now) }
  claim letters.size == old letters.size
  claim every letter in letters { letter.due > now or letter.obstacle_at(now) == obstacle }
  claim every i, letter in letters {
    every hour in letter.due..now {
      letter.obstacle_at(hour) == (old letters)[i].obstacle_at(hour)
    }
  }

  claim every i, letter in letters {
    letter.rank == (old letters)[i].rank
      and letter.entry_index == (old letters)[i].entry_index
      and letter.reached_at == (old letters)[i].reached_at
      and letter.due == (old letters)[i].due
      and letter.card == (old letters)[i].card
  }

  claim every source: Source {
    letters.count(it => it.is_from(source)) == (old letters).count(it => it.is_from(source))
  }

  for edit letter in letters {
    if letter.due <= now and letter.holds.last()?.obstacle != obstacle {
      letter.holds.push(Hold { since: now, obstacle })
    }
  }
}
