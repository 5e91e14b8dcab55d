// One member's way through one campaign.
import ./clock { Hour, day }
import ./mailbox { DropReason, Mailbox, Rank }
import ./member { Member }
import ./plan { Branch, Campaign, Outlet, Plan }
import ./step { Event, Question }

pub type Status = waiting | finished | removed

// When and why the member will be taken out, if they're still in the campaign by then.
pub data Exit { at: Hour, reason: DropReason }

pub type Journey {
  pub readonly rank: Rank,
  pub readonly entered_at: Hour,
  pub readonly exit: Exit?,
  pub readonly status: Status = :waiting,
  pub readonly card: Int,  // This is where the member is now, or where the journey ended.
  pub readonly trail: List<Outlet> = [],
  pub readonly ended_at: Hour? = none,
  wakes_at: Hour,
}

// A member enters a campaign the first time that its event happens, unless they've unsubscribed.
pub fn entry_hour(event: Event, member: Member, until: Hour) -> Hour? {
  hour = try event_hour(event, member)
  if 0 <= hour < until and member.is_subscribed(hour) { hour } else { none }
}

fn event_hour(event: Event, member: Member) -> Hour? {
  match event {
    :joins => member.joined_at
    :goes_idle(days) => member.first_idle_for(days * day)
    :nears_renewal(days) => max(member.renews_at - days * day, max(member.joined_at, 0))
    :logs_workout(times) => member.workouts.filter(workout => workout >= 0).get(times - 1)
  }
}

pub fn Journey.new(campaign: Campaign, rank: Rank, member: Member, entered_at: Hour) -> Journey {
  var exit = member.unsubscribed_at.map(at => Exit { at, reason: :unsubscribed })
  if campaign.trigger.ends_on_workout and member.next_workout(entered_at) is some(at) {
    if member.is_subscribed(at) { exit = Exit { at, reason: :worked_out } }
  }

  Journey { rank, entered_at, exit, card: campaign.id, wakes_at: entered_at }
}

pub fn Journey.has_reached(self, card: Int) -> Bool {
  @card == card or @trail.any(outlet => outlet.card == card)
}

// The next hour in which `begin_hour` has something to do.
pub fn Journey.next_hour(self) -> Hour? {
  if @status != :waiting { return none }
  min(@wakes_at, @exit?.at else @wakes_at)
}

pub fn Journey.begin_hour(edit self, plan: Plan, member: Member, edit mailbox: Mailbox) {
  if @status != :waiting { return }

  now = mailbox.now
  if @exit is some(exit) and exit.at <= now {
    mailbox.withdraw(@rank, exit.reason)
    @end(:removed, now)
  } else if @wakes_at <= now {
    // A journey that wakes at a message has run out of patience, and goes on without it.
    mailbox.withdraw(@rank, :expired)
    @move_on(plan, member, edit mailbox, now)
  }
}

// Leaves the current card, and follows the wires to a wait, a message or the end.
pub fn Journey.move_on(edit self, plan: Plan, member: Member, edit mailbox: Mailbox, now: Hour) {
  var branch = Branch.next
  loop {
    @trail.push(Outlet { card: @card, branch })
    @card = plan.card(@card).target(branch) else return @end(:finished, now)

    match plan.card(@card).step {
      :condition(question) => {
        branch = if @answer(question, member, mailbox, now) { :next } else { :otherwise }
      }
      :wait(hours) => {
        @wakes_at = now + hours
        return
      }
      :message(message) => {
        mailbox.post(@rank, @card)
        @wakes_at = mailbox.now + message.patience
        return
      }
      :trigger(_) => panic("a wire leads into a trigger")
    }
  }
}

fn Journey.end(edit self, status: Status, now: Hour) {
  @status = status
  @ended_at = now
}

fn Journey.answer(self, question: Question, member: Member, mailbox: Mailbox, now: Hour) -> Bool {
  match question {
    :worked_out(times, days) => member.workouts_in_last(days * day, now) >= times
    :heard_from_others(days) => {
      mailbox.sent.any(message => message.letter.rank != @rank and now - message.at < days * day)
    }
    :has_membership(membership) => member.membership == membership
  }
}
