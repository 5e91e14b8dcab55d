// Runs one member through all the campaigns at once.
import ./clock { Hour }
import ./journey { Journey, entry_hour }
import ./mailbox { Mailbox, Rank }
import ./member { Member }
import ./plan { Campaign, Outlet, Plan }

// All that happened to a member before the hour `until`. Each campaign has one place in `journeys`,
// by its rank, which is none if the member hasn't entered it.
pub data Story { member: Member, until: Hour, mailbox: Mailbox, journeys: List<Journey?> }

pub fn run(plan: Plan, member: Member, until: Hour) -> Story {
  // The story is this member's, and runs right up to `until`.
  claim result.member == member and result.until == until and result.mailbox.now == max(until, 0)

  // The mailbox's claims are about this plan's limits and this member's wish.
  claim result.mailbox.policy == plan.policy
  claim result.mailbox.unsubscribed_at == member.unsubscribed_at

  // The member has one journey in each campaign that they entered, and none in the others.
  claim result.journeys.size == plan.campaigns().size
  claim every rank, campaign in plan.campaigns() {
    result.journeys[rank]?.entered_at == entry_hour(campaign.trigger.event, member, until)
  }

  var mailbox = Mailbox(plan.policy, member.unsubscribed_at)
  var journeys = enter(plan.campaigns(), member, until)
  loop {
    mailbox.skip_to(next_busy_hour(journeys, until))
    if mailbox.now >= until { break }
    play_hour(plan, member, edit journeys, edit mailbox)
  }

  Story { member, until, mailbox, journeys }
}

fn enter(campaigns: [Campaign], member: Member, until: Hour) -> List<Journey?> {
  var journeys = List<Journey?>()
  for rank, campaign in campaigns {
    entry = entry_hour(campaign.trigger.event, member, until)
    journeys.push(entry.map(hour => Journey(campaign, rank, member, hour)))
  }

  journeys
}

fn next_busy_hour(journeys: [Journey?], until: Hour) -> Hour {
  var soonest = until
  for journey in journeys { soonest = min(soonest, journey?.next_hour() else until) }
  soonest
}

// Every campaign gets to post before anything is sent, so that their messages compete.
fn play_hour(plan: Plan, member: Member, edit journeys: List<Journey?>, edit mailbox: Mailbox) {
  now = mailbox.now
  for edit place in journeys {
    if edit place is some(journey) { journey.begin_hour(plan, member, edit mailbox) }
  }

  winner = mailbox.deliver() else return
  if edit journeys[winner] is some(journey) { journey.move_on(plan, member, edit mailbox, now) }
}

pub fn Story.has_passed(self, outlet: Outlet) -> Bool {
  @journeys.any(journey => journey?.trail.has(outlet) == true)
}

pub fn Story.has_reached(self, card: Int) -> Bool {
  @journeys.any(journey => journey?.has_reached(card) == true)
}
