// An entry is one member's trip through one campaign, from the trigger to its end.
import ./clock { Hour, day, hours_after }
import ./mailbox { DropReason, Dropped, Letter, Mailbox, Rank, Source }
import ./member { Member }
import ./plan { Branch, Campaign, Group, Outlet, Plan }
import ./step { Event, Question, Trigger }

part proofs/entry

pub type Status = waiting | finished | removed

// When and why the member will be taken out, if they're still in the campaign by then.
pub data Exit { at: Hour, reason: DropReason }

// Whether the member really did this in that hour, and it ends this campaign.
pub spec fn Exit.is_true_of(self, member: Member, trigger: Trigger) -> Bool {
  match @reason {
    :unsubscribed => member.unsubscribed_at == @at
    :worked_out => trigger.ends_on_workout and member.workouts.has(@at)
    :expired => false
  }
}

// Whether the member has done nothing, up to and including this hour, that ends the campaign.
pub spec fn may_stay(member: Member, trigger: Trigger, entered_at: Int, hour: Int) -> Bool {
  hour < (member.unsubscribed_at else (hour + 1))
    and if trigger.ends_on_workout and member.has_orderly_history() {
      every workout in member.workouts { not (entered_at < workout <= hour) }
    }
}

// Whether the letter was held for just as long as its card allows.
pub spec fn has_run_out(drop: Dropped, plan: Plan) -> Bool {
  drop.reason == :expired and plan.patience_at(drop.letter.card) == drop.at - drop.letter.due
}

// Whether the letter's card allows it to be held until this hour.
pub spec fn is_in_time(letter: Letter, hour: Int, plan: Plan) -> Bool {
  plan.patience_at(letter.card) is some(patience) and hour - letter.due <= patience
}

// Whether the letter is due at its card's time, within a day of when the member came to the card.
// With no time it's due at once, or an hour later, as it is if it follows another message.
pub spec fn is_due_as_set(letter: Letter, plan: Plan) -> Bool {
  opaque
  wait = letter.due - letter.reached_at
  time = plan.send_time_at(letter.card) else return 0 <= wait <= 1
  0 <= wait <= 24 and letter.due.floor_mod(24) == time
}

pub type Entry {
  pub readonly rank: Rank,
  pub readonly entry_index: Size,  // This is how many times the member had entered before.
  pub readonly entered_at: Hour,
  pub readonly exit: Exit?,
  pub readonly status: Status = :waiting,
  pub readonly card: Int,  // This is where the member is now, or where the entry ended.
  pub readonly trail: List<Outlet> = [],
  pub readonly ended_at: Hour? = none,
  wakes_at: Hour,
}
  claim (@ended_at is none) == (@status == :waiting)
  // Nothing happens in an entry before the member enters.
  claim @entered_at <= @wakes_at and @entered_at <= (@ended_at else @entered_at)
  claim if @exit is some(exit) { @entered_at < exit.at }

// The trail goes along the plan's wires. The entry has finished if it left by an outlet with no
// wire, and otherwise it's at the card where the trail leads.
pub spec fn Entry.follows_wires(self, plan: Plan) -> Bool {
  opaque
  if plan.find(@card) is none { return false }
  last = @trail.last() else return @status != :finished
  (every i in 1..@trail.size { plan.target_of(@trail[i - 1]) == @trail[i].card })
    and if @status == :finished {
      last.card == @card and plan.target_of(last) is none
    } else {
      plan.target_of(last) == @card
    }
}

// The card where the entry began.
pub spec fn Entry.start(self) -> Int { @trail.first()?.card else @card }

// One letter is called for each time that a wire brings the entry to a message's card.
pub spec fn Entry.letters_owed(self, plan: Plan, card: Int) -> Int {
  opaque
  if plan.patience_at(card) is none { return 0 }
  @trail.count(outlet => plan.target_of(outlet) == card)
}

// A member first enters a campaign as soon as its event happens, unless they've unsubscribed.
pub fn entry_hour(event: Event, member: Member, until: Hour) -> Hour? {
  claim if member.has_orderly_history() and result is some(hour) {
    0 <= hour < until and is_set_off(event, member, hour)
  }

  claim if member.has_orderly_history() {
    every hour in 0..(result else until) { not is_set_off(event, member, hour) }
  }

  hour = try event_hour(event, member)
  if 0 <= hour < until and member.is_subscribed(hour) { hour } else { none }
}

spec fn is_set_off(event: Event, member: Member, hour: Int) -> Bool {
  if member.unsubscribed_at is some(cutoff) and cutoff <= hour { return false }
  match event {
    :joins => member.joined_at == hour
    :goes_idle(days) => member.is_idle_for(days * 24, hour)
    :nears_renewal(days) => member.joined_at <= hour and member.renews_at - hour <= days * 24
    :logs_workout(times) => member.workouts.count(workout => 0 <= workout <= hour) >= times
  }
}

fn event_hour(event: Event, member: Member) -> Hour? {
  match event {
    :joins => member.joined_at
    :goes_idle(days) => member.first_idle_for(days * day)
    :nears_renewal(days) => max(member.renews_at - days * day, max(member.joined_at, 0))
    :logs_workout(times) => member.nth_workout(times, -1)  // The launch is at hour 0.
  }
}

// Whether the member may enter the campaign again in this hour, if this was their last entry.
pub spec fn Entry.may_be_repeated(self, trigger: Trigger, member: Member, hour: Int) -> Bool {
  if member.unsubscribed_at is some(cutoff) and cutoff <= hour { return false }
  end = @ended_at else return false
  @entry_index + 1 < trigger.most_entries
    and hour - end >= trigger.rest_days * 24
    and match trigger.event {
      :goes_idle(days) => member.is_idle_for(days * 24, hour)
        and any workout in member.workouts { @entered_at < workout <= hour }
      :logs_workout(times) =>
        member.workouts.count(workout => @entered_at < workout <= hour) >= times
      :joins | :nears_renewal(_) => false
    }
}

// The next entry is in the first hour when the member may enter again, and is none only if there's
// no such hour before `until`.
pub spec fn Entry.is_followed_at(
  self,
  next: Hour?,
  trigger: Trigger,
  member: Member,
  until: Hour,
) -> Bool {
  if member.has_orderly_history() {
    (if next is some(hour) { hour < until and @may_be_repeated(trigger, member, hour) })
      and every hour: Int {
        if hour < (next else until) { not @may_be_repeated(trigger, member, hour) }
      }
  }
}

pub fn Entry.next_entry_hour(self, trigger: Trigger, member: Member, until: Hour) -> Hour? {
  claim @is_followed_at(result, trigger, member, until)
  claim if result is some(hour) {
    hour < until and member.is_subscribed(hour) and @leaves_room_for(hour, trigger)
  }

  if not @leaves_an_entry(trigger) { return none }
  rested_at = try @rest_ends_at(trigger)
  hour = match trigger.event {
    :goes_idle(days) => {
      came_back_at = try member.next_workout(@entered_at)
      member.first_idle_for(days * day, start: max(came_back_at, rested_at))
    }
    :logs_workout(times) => max(try member.nth_workout(times, @entered_at), rested_at)
    :joins | :nears_renewal(_) => return none
  }

  if hour < until and member.is_subscribed(hour) { hour } else { none }
}

pub fn Entry.leaves_an_entry(self, trigger: Trigger) -> Bool {
  @entry_index + 1 < trigger.most_entries
}

// This is none while the member is still in the campaign.
pub fn Entry.rest_ends_at(self, trigger: Trigger) -> Hour? {
  hours_after(try @ended_at, trigger.rest_days * day)
}

pub fn Entry.new(
  campaign: Campaign,
  rank: Rank,
  entry_index: Size,
  member: Member,
  entered_at: Hour,
) -> Entry {
  proved require member.is_subscribed(entered_at)
  claim if result.exit is some(exit) { exit.is_true_of(member, campaign.trigger) }
  claim result.exits_in_time(member, campaign.trigger)
  claim result.is_done_until(entered_at)

  var exit = member.unsubscribed_at.map(at => Exit { at, reason: :unsubscribed })
  if campaign.trigger.ends_on_workout and member.next_workout(entered_at) is some(at) {
    if member.is_subscribed(at) { exit = Exit { at, reason: :worked_out } }
  }

  Entry { rank, entry_index, entered_at, exit, card: campaign.id, wakes_at: entered_at }
}

pub fn Entry.has_reached(self, card: Int) -> Bool {
  @card == card or @trail.any(outlet => outlet.card == card)
}

// The next hour in which `begin_hour` has something to do.
pub fn Entry.next_hour(self) -> Hour? {
  if @status != :waiting { return none }
  min(@wakes_at, @exit?.at else @wakes_at)
}

pub fn Entry.begin_hour(edit self, plan: Plan, member: Member, edit mailbox: Mailbox) {
  proved require plan.is_well_formed()
  proved require @agrees_with(mailbox, plan) and @is_done_until(mailbox.now)
  proved require @has_earned_status(plan, mailbox.now + 1) and @heeds(mailbox.unsubscribed_at)
  proved require @follows_wires(plan)
  proved require mailbox.pending.all(
    letter => letter.rank != @rank or letter.entry_index == @entry_index
  )
  claim @follows_wires(plan) and @start() == (old self).start()
  claim @agrees_with(mailbox, plan) and @is_done_until(mailbox.now)
  claim @is_ready_for_delivery(mailbox)
  claim every drop in mailbox.dropped {
    (old mailbox.dropped).has(drop)
      or drop.reason != :expired
      or (drop.at == mailbox.now and mailbox.is_about_to_block(@rank))
  }

  claim @has_earned_status(plan, mailbox.now + 1)
  claim differ_only_for(@rank, @entry_index, old mailbox, mailbox)
  claim @ended_at == old @ended_at or (old @ended_at is none and @ended_at == mailbox.now)

  if @status != :waiting { return }

  now = mailbox.now
  if @exit is some(exit) and exit.at <= now {
    mailbox.withdraw(@rank, exit.reason)
    @end(:removed, now)
  } else if @wakes_at <= now and not mailbox.is_about_to_send(@rank) {
    // An entry that wakes at a message has run out of patience, and goes on without it, unless it
    // can go in this very hour. That's known by now, since the higher priorities have posted.
    mailbox.withdraw(@rank, :expired)
    @move_on(plan, member, edit mailbox, now)
  }
}

// Leaves the current card, and follows the wires to a wait, a message or the end.
pub fn Entry.move_on(edit self, plan: Plan, member: Member, edit mailbox: Mailbox, now: Hour) {
  proved require plan.is_well_formed()
  proved require @status == :waiting
    and max(@entered_at, 0) <= now <= mailbox.now <= now + 1
    and now < (@exit?.at else (now + 1))
  proved require @agrees_with(mailbox, plan) and mailbox.pending.all(letter => letter.rank != @rank)
  proved require @follows_wires(plan)
  claim @follows_wires(plan) and @start() == (old self).start()
  claim @agrees_with(mailbox, plan) and @is_done_until(now + 1)
  claim @has_earned_status(plan, now + 1)
  claim differ_only_for(@rank, @entry_index, old mailbox, mailbox)
  claim identical(mailbox.dropped, old mailbox.dropped)
  claim (@ended_at else now) == now
  claim every letter in mailbox.pending {
    if letter.rank == @rank { letter.reached_at == now }
  }

  var branch = Branch.next
  loop {
    decreases plan.cards.size - @trail.size
    invariant @agrees_with(mailbox, plan)

    proof a_trail_is_no_longer_than_the_plan(self, plan)
    @trail.push(Outlet { card: @card, branch })
    @card = plan.card(@card).target(branch) else return @end(:finished, now)

    match plan.card(@card).step {
      :condition(question) => {
        branch = if @answer(question, member, mailbox, now) { :next } else { :otherwise }
      }
      :wait(hours) => {
        @wakes_at = hours_after(now, hours)
        return
      }
      :message(message) => {
        // If this entry's last message has just gone, the mailbox is already in the next hour.
        due = message.due_from(mailbox.now)
        mailbox.post(Letter {
          rank: @rank,
          entry_index: @entry_index,
          card: @card,
          reached_at: now,
          due,
        })

        @wakes_at = hours_after(due, message.patience)
        return
      }
      :trigger(_) => panic("a wire leads into a trigger")
    }
  }
}

fn Entry.end(edit self, status: Status, now: Hour) {
  proved require status != :waiting and @entered_at <= now

  @status = status
  @ended_at = now
}

fn Entry.answer(self, question: Question, member: Member, mailbox: Mailbox, now: Hour) -> Bool {
  proved require now >= 0

  match question {
    :worked_out(times, days) => member.workouts_in_last(days * day, now) >= times
    :heard_from_others(days) => {
      mailbox.sent.any(message => message.letter.rank != @rank and now - message.at < days * day)
    }
    :has_membership(membership) => member.membership == membership
    :entered_before => @entry_index > 0
  }
}
