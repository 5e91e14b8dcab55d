// A slow, plain version of a run, which looks at every hour and shares no logic with the real one.
import ./crowd
import ./entry { Status }
import ./fixtures { run_end }
import ./mailbox { DropReason, Dropped, Hold, Letter, Obstacle, Rank, Sent }
import ./member { Member }
import ./plan { Campaign, Outlet, Plan }
import ./random_fixtures { busy_plan, invented, mixed_members, repeating_plan, timed_plan }
import ./report { Report, Totals }
import ./samples { Sample }
import ./step { Event, Question, Trigger }
import ./story
import ./tally { Flow }
import ./verdict { Tolerance }

data Walker {
  card: Int,
  earlier_entries: Size = 0,
  since: Int = 0,
  status: Status? = none,
  entered_at: Int? = none,
  ended_at: Int? = none,
  removed_for: DropReason? = none,
  wires: List<Outlet> = [],
  scheduled: Letter? = none,  // It becomes the walker's letter when its time comes.
  letter: Letter? = none,
}

data Model {
  plan: Plan,
  member: Member,
  walkers: List<Walker>,
  retired: List<(Rank, Walker)> = [],  // Each entry has a walker, who takes over from the last.
  sent: List<Sent> = [],
  dropped: List<Dropped> = [],
}

fn Model.fires(self, event: Event, now: Int) -> Bool {
  match event {
    :joins => now == @member.joined_at
    :goes_idle(days) => {
      now - @member.joined_at >= days * 24
        and not @member.workouts.any(hour => 0 <= now - hour < days * 24)
    }
    :nears_renewal(days) => now >= @member.joined_at and @member.renews_at - now <= days * 24
    :logs_workout(times) => @member.workouts.count(hour => 0 <= hour <= now) == times
  }
}

fn Model.fires_again(self, trigger: Trigger, last: Walker, now: Int) -> Bool {
  (some(entered_at), some(ended_at)) = (last.entered_at, last.ended_at) else return false
  entries_used = last.earlier_entries + 1
  if entries_used == trigger.most_entries or (now - ended_at) / 24 < trigger.rest_days {
    return false
  }

  workouts_since = @member.workouts.count(hour => hour > entered_at and hour <= now)
  match trigger.event {
    :goes_idle(_) => workouts_since > 0 and @fires(trigger.event, now)
    :logs_workout(times) => workouts_since >= times
    else => false
  }
}

fn Model.entries(self, rank: Int) -> List<Walker> {
  (@retired.filter(it => it.0 == rank).map(it => it.1) + [@walkers[rank]]).filter(
    it => it.status is not none
  )
}

fn Model.says_yes(self, question: Question, rank: Int, now: Int) -> Bool {
  match question {
    :worked_out(times, days) => @member.workouts.count(hour => 0 <= now - hour < days * 24) >= times
    :heard_from_others(days) => @sent.any(it => it.letter.rank != rank and it.at > now - days * 24)
    :has_membership(membership) => membership == @member.membership
    :entered_before => @retired.any(it => it.0 == rank)
  }
}

fn Model.leave(edit self, rank: Rank, now: Int, earliest_send: Int) {
  card = @plan.card(@walkers[rank].card)
  is_no = card.step is :condition(question) and not @says_yes(question, rank, now)
  @walkers[rank].wires.push(Outlet {
    card: card.id,
    branch: if is_no { :otherwise } else { :next },
  })

  target = (if is_no { card.otherwise } else { card.next }) else return @end(rank, :finished, now)

  step = @plan.card(target).step
  @walkers[rank].card = target
  @walkers[rank].since = now
  if step is :message(message) {
    var due = earliest_send
    while message.send_at is some(time) and due % 24 != time { due += 1 }
    entry_index = @walkers[rank].earlier_entries
    @walkers[rank].scheduled = Letter { rank, entry_index, card: target, reached_at: now, due }
    @walkers[rank].since = due
  }

  if step is :condition(_) { @leave(rank, now, earliest_send) }
}

fn Model.end(edit self, rank: Rank, status: Status, now: Int) {
  @walkers[rank].status = status
  @walkers[rank].ended_at = now
}

fn Model.drop_letter(edit self, rank: Rank, reason: DropReason, now: Int) {
  letter = @walkers[rank].letter.take() else @walkers[rank].scheduled.take() else return
  @dropped.push(Dropped { letter, at: now, reason })
}

fn Model.walk(edit self, rank: Rank, campaign: Campaign, now: Int) {
  walker = @walkers[rank]
  step = @plan.card(walker.card).step
  has_left = (@member.unsubscribed_at else (now + 1)) <= now
  if walker.status is none {
    if step is :trigger(trigger) and not has_left and @fires(trigger.event, now) {
      @walkers[rank].status = :waiting
      @walkers[rank].entered_at = now
      @leave(rank, now, now)
    }
  } else if walker.status != :waiting {
    if has_left or not @fires_again(campaign.trigger, walker, now) { return }
    @retired.push((rank, walker))
    earlier_entries = @retired.count(it => it.0 == rank)
    @walkers[rank] = Walker {
      card: campaign.id,
      earlier_entries,
      status: :waiting,
      entered_at: now,
    }

    @leave(rank, now, now)
  } else if has_left or (campaign.trigger.ends_on_workout and @member.workouts.has(now)) {
    reason: DropReason = if has_left { :unsubscribed } else { :worked_out }
    @end(rank, :removed, now)
    @walkers[rank].removed_for = reason
    @drop_letter(rank, reason, now)
  } else if step is :wait(hours) and now - walker.since == hours {
    @leave(rank, now, now)
  } else if step is :message(message) and now - walker.since == message.patience {
    is_first = @walkers[..rank].all(other => other.letter is none)
    if is_first and @obstacle(now) is none { return }
    @drop_letter(rank, :expired, now)
    @leave(rank, now, now)
  }
}

fn Model.hold_all(edit self, obstacle: Obstacle, now: Int) {
  for edit walker in @walkers {
    if edit walker.letter is some(letter) and letter.holds.last()?.obstacle != obstacle {
      letter.holds.push(Hold { since: now, obstacle })
    }
  }
}

fn Model.obstacle(self, now: Int) -> Obstacle? {
  if @sent.count(it => now - it.at < 168) >= @plan.policy.weekly_cap { return :cap_reached }

  var quiet: Int = @plan.policy.quiet_from
  while quiet != @plan.policy.quiet_until {
    if quiet == now % 24 { return :quiet_hours }
    quiet = (quiet + 1) % 24
  }

  none
}

fn Model.send_one(edit self, now: Int) {
  rank = @walkers.find_where(walker => walker.letter is not none) else return
  if @obstacle(now) is some(obstacle) { return @hold_all(obstacle, now) }

  letter = @walkers[rank].letter.take() else panic("this walker was found by its letter")
  @sent.push(Sent { letter, at: now })
  @hold_all(:outranked(rank), now)
  @leave(rank, now, now + 1)
}

fn run_model(plan: Plan, member: Member, until: Int) -> Model {
  campaigns = plan.campaigns()
  walkers = campaigns.map(campaign => Walker { card: campaign.id })
  var model = Model { plan, member, walkers }
  for now in 0..until {
    for rank, campaign in campaigns {
      model.walk(rank, campaign, now)
      edit walker = model.walkers[rank]
      if walker.scheduled?.due == now { walker.letter = walker.scheduled.take() }
    }

    model.send_one(now)
  }

  model
}

test "a run agrees with the hour-by-hour model" {
  seed = each(0..300)
  (plan, until) = (busy_plan(seed), run_end - 3 * seed)
  for member in mixed_members(seed) {
    expect_same_story(plan, member, until)
    expect_same_story(plan, member, seed)  // This one stops while much is still going on.
  }
}

test "a run agrees with the model where a condition has a wire for only one answer" {
  seed = each(0..100)
  var plan = busy_plan(seed)
  for edit card in plan.cards {
    if card.step is not :condition(_) { continue }
    if card.id % 2 == 0 { card.next = none } else { card.otherwise = none }
  }

  for member in mixed_members(seed) { expect_same_story(plan, member, run_end) }
}

test "a run agrees with the model where campaigns repeat" {
  seed = each(0..300)
  for member in mixed_members(seed) {
    expect_same_story(repeating_plan(seed), member, run_end - 3 * seed)
    expect_same_story(repeating_plan(seed), member, seed)
  }
}

test "a run agrees with the model where messages have times" {
  seed = each(0..300)
  for member in mixed_members(seed) {
    expect_same_story(timed_plan(seed), member, run_end - 3 * seed)
    expect_same_story(timed_plan(seed), member, seed)
  }
}

test "a run of each sample agrees with the model" {
  plan = Sample.all[each(0..Sample.all.size)].plan()
  for member in invented[..100] { expect_same_story(plan, member, run_end) }
}

test "the plans that repeat give plenty of later entries, up to the tenth" {
  var sizes = List<Size>()
  for seed in 0..60 {
    for member in mixed_members(seed) {
      sizes.append(
        story.run(repeating_plan(seed), member, run_end).entries_by_rank.map(it => it.size)
      )
    }
  }

  expect sizes.count(size => size > 1) > 300 and sizes.max() == 10
}

test "the plans with times give plenty of each thing that can happen to a scheduled message" {
  mailboxes = List
    .filled_by(100, seed => seed)
    .flat_map(
      seed => mixed_members(seed)
        .map(member => story.run(timed_plan(seed), member, run_end).mailbox)
    )
  sent = mailboxes.flat_map(it => it.sent).filter(it => it.letter.due > it.letter.reached_at + 1)
  dropped =
    mailboxes.flat_map(it => it.dropped).filter(it => it.letter.due > it.letter.reached_at + 1)
  expect sent.count(it => it.is_late()) > 100 and sent.count(it => not it.is_late()) > 100
  expect sent.count(it => it.letter.due == it.letter.reached_at + 24) > 20
  expect dropped.count(it => it.at < it.letter.due) > 20
  expect dropped.count(it => it.at == it.letter.due) > 5
  expect dropped.count(it => it.reason == :expired) > 100
}

// The figures are from the last version in which a message couldn't have a time.
test "plans that set no time give the figures that they always did" {
  (repeats, figures) =
    each((false, [387, 184, 2898, 834, 2297]), (true, [418, 184, 7849, 2391, 9198]))
  var sums = [0; 5]
  for seed in 0..20 {
    plan = if repeats { repeating_plan(seed) } else { busy_plan(seed) }
    totals = Report(plan, invented[..50], Tolerance {}, run_end).totals()
    for i, figure in [
      totals.pestered,
      totals.forgotten,
      totals.sent,
      totals.delayed,
      totals.dropped,
    ] {
      sums[i] += figure
    }
  }

  expect sums == figures
}

fn expect_same_story(plan: Plan, member: Member, until: Int) {
  (real, model) = (story.run(plan, member, until), run_model(plan, member, until))

  // A letter has its campaign, its card, when it was due and all that held it up.
  expect real.mailbox.sent == model.sent
  expect real.mailbox.dropped == model.dropped
  expect real.mailbox.pending.sorted_by(it => it.rank)
    == model.walkers.filter_map(it => it.letter else it.scheduled)

  expect real.entries_by_rank.size == model.walkers.size
  for rank, entries in real.entries_by_rank {
    expect entries.map(it => some(it.status)) == model.entries(rank).map(it => it.status)
    for index, walker in model.entries(rank) {
      entry = entries[index]
      expect entry.trail == walker.wires and entry.card == walker.card
      expect entry.entered_at == walker.entered_at and entry.ended_at == walker.ended_at
      if entry.status == :removed { expect entry.exit?.reason == walker.removed_for }
    }
  }
}

fn Model.is_pestered(self, tolerance: Tolerance) -> Bool {
  @sent.any(last => @sent.count(it => 0 <= last.at - it.at < 72) >= tolerance.burst_size)
}

fn Model.is_forgotten(self, tolerance: Tolerance, until: Int) -> Bool {
  var silent_hours = 0
  for now in max(@member.joined_at, 0)..min(@member.unsubscribed_at else until, until) {
    if @member.workouts.has(now) or @sent.any(it => it.at == now) { silent_hours = 0 }
    silent_hours += 1
    if silent_hours == tolerance.silent_days * 24 { return true }
  }

  false
}

test "every figure in a report is what counting up the models gives" {
  seed = each(0..60)
  plan = each(busy_plan(seed), repeating_plan(seed), timed_plan(seed))
  (members, until) = (mixed_members(seed), run_end - 22 * seed)
  tolerance = Tolerance { burst_size: 2 + seed % 3, silent_days: 7 + seed % 20 }
  report = Report(plan, members, tolerance, until)

  models = members.map(member => run_model(plan, member, until))
  walkers = models.flat_map(model => model.walkers + model.retired.map(it => it.1))
  wires = walkers.flat_map(walker => walker.wires)
  (sent, dropped) = (models.flat_map(model => model.sent), models.flat_map(model => model.dropped))
  late = sent.filter(it => it.at != it.letter.due)

  expect report.verdicts.map(it => (it.mood.is_pestered(), it.mood.is_forgotten()))
    == models.map(it => (it.is_pestered(tolerance), it.is_forgotten(tolerance, until)))
  expect report.totals() == Totals {
    pestered: models.count(model => model.is_pestered(tolerance)),
    forgotten: models.count(model => model.is_forgotten(tolerance, until)),
    sent: sent.size,
    delayed: late.size,
    dropped: dropped.size,
  }

  for card in plan.cards {
    expect report.traffic.at(card.id) == Flow {
      passed_next: wires.count(it => it.card == card.id and it.branch == :next),
      passed_otherwise: wires.count(it => it.card == card.id and it.branch == :otherwise),
      waiting: walkers.count(it => it.card == card.id and it.status == :waiting),
      removed: walkers.count(it => it.card == card.id and it.status == :removed),
      sent: sent.count(it => it.letter.card == card.id),
      delayed: late.count(it => it.letter.card == card.id),
      dropped: dropped.count(it => it.letter.card == card.id),
    }

    for outlet in card.outlets() {
      expect report.traffic.through(outlet) == wires.count(wire => wire == outlet)
    }
  }

  days = tally.sent_by_day(report.stories, 4)
  for rank in 0..4 {
    ledger = report.ledgers[rank]
    expect ledger.entry_count == models.sum(model => model.entries(rank).size)
    expect [ledger.waiting, ledger.finished, ledger.removed]
      == Status.all.map(status => Int(models.count(model => model.walkers[rank].status == status)))
    for index in 0..56 {
      expect days[index][rank] == sent.count(it => it.letter.rank == rank and it.at / 24 == index)
    }
  }
}
