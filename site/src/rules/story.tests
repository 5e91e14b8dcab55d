import ./entry { Status }
import ./fixtures {
  evening_nudge, joining_at, lapse, newcomer, no_limits, on_joining, plan_of, run_end, send, ten_on,
  when, working_out_on,
}
import ./mailbox { DropReason, Hold }
import ./plan { Card, Outlet }
import ./policy { Policy }
import ./tally { Traffic, ledger }

fn Story.sent(self) -> List<(Int, Hour)> {
  @mailbox.sent.map(message => (message.letter.card, message.at))
}

fn Story.dropped(self) -> List<(Int, Hour, DropReason)> {
  @mailbox.dropped.map(drop => (drop.letter.card, drop.at, drop.reason))
}

fn Story.statuses(self) -> List<Status?> { @entries_by_rank.map(entries => entries.last()?.status) }

const quiet_until_noon = Policy { ..no_limits, quiet_until: 12 }

test "an entry waits, sends and finishes" {
  plan = plan_of([[when(:joins), send("Hi"), :wait(48), send("Again")]])
  expect run(plan, newcomer, 10).statuses() == [none]
  expect run(plan, newcomer, 58).statuses() == [:waiting]
  expect run(plan, newcomer, 59).statuses() == [:finished]
  expect run(plan, newcomer, 59).sent() == [(11, 10), (13, 58)]
}

test "the higher priority goes first, and the other follows an hour later" {
  story = run(plan_of([[when(:joins), send("A")], [when(:joins), send("B")]]), newcomer, 99)
  expect story.sent() == [(11, 10), (21, 11)]
  expect story.mailbox.sent[1].letter.holds == [Hold { since: 10, obstacle: :outranked(0) }]
}

test "the higher priority gets the week's last place, and the loser goes on without its message" {
  plan = plan_of(
    [[when(:joins), send("A")], [when(:joins), send("B", patience: 5), send("C", patience: 200)]],
    policy: Policy { ..no_limits, weekly_cap: 1 },
  )
  story = run(plan, newcomer, 999)
  expect story.sent() == [(11, 10), (22, 178)]
  expect story.dropped() == [(21, 15, :expired)]
  expect story.statuses() == [:finished, :finished]
}

test "the higher priority wins in its last hour, when quiet hours end" {
  plan = plan_of(
    [[when(:joins), send("A", patience: 2)], [when(:joins), send("B")]],
    policy: quiet_until_noon,
  )
  story = run(plan, newcomer, 99)
  expect story.sent() == [(11, 12), (21, 13)]
  expect story.dropped() == []
}

test "the higher priority wins in its last hour, when the cap has room again" {
  plan = plan_of(
    [
      [when(:joins), send("A"), :wait(120), send("B", patience: 48)],
      [when(:goes_idle(6)), send("C", patience: 48)],
    ],
    policy: Policy { ..no_limits, weekly_cap: 1 },
  )
  story = run(plan, newcomer, 999)
  expect story.sent() == [(11, 10), (13, 178)]
  expect story.dropped() == [(21, 202, :expired)]
}

test "unsubscribing drops what's held, ends each entry and starts no more" {
  plan = plan_of(
    [[when(:joins), send("A")], [when(:joins), :wait(9)], [when(:goes_idle(1)), send("B")]],
    policy: quiet_until_noon,
  )
  story = run(plan, Member { ..newcomer, unsubscribed_at: 12 }, 999)
  expect story.sent() == []
  expect story.dropped() == [(11, 12, :unsubscribed)]
  expect story.statuses() == [:removed, :removed, none]
}

test "a workout ends only a campaign that asks for that" {
  plan = plan_of(
    [[when(:joins, ends_on_workout: true), send("A")], [when(:joins), send("B")]],
    policy: quiet_until_noon,
  )
  story = run(plan, Member { ..newcomer, workouts: [11] }, 999)
  expect story.sent() == [(21, 12)]
  expect story.dropped() == [(11, 11, :worked_out)]
  expect story.statuses() == [:removed, :finished]
}

test "each kind of trigger fires at its own time" {
  plan = plan_of([
    [when(:joins)],
    [when(:goes_idle(2))],
    [when(:nears_renewal(3))],
    [when(:logs_workout(2))],
  ])
  veteran = Member { ..newcomer, joined_at: -99, workouts: [-20, 7, 30] }
  hours = run(plan, veteran, 999).entries_by_rank.map(it => it.first()?.entered_at)
  expect hours == [none, 30 + 48, 346 - 72, 30]
}

test "a condition takes the wire for its answer" {
  var plan = plan_of([[when(:joins), :wait(48), :condition(:worked_out(2, 2)), send("Yes")]])
  plan.cards[2].otherwise = 99
  plan.cards.push(Card { id: 99, step: send("No") })
  expect run(plan, Member { ..newcomer, workouts: [20, 58] }, 999).sent() == [(13, 58)]
  expect run(plan, Member { ..newcomer, workouts: [20, 59] }, 999).sent() == [(99, 58)]
}

test "a campaign can ask whether another has just written, and doesn't count itself" {
  asks = [when(:joins), send("Hi"), :wait(5), :condition(:heard_from_others(1)), send("Yes")]
  expect run(plan_of([asks]), newcomer, 99).sent() == [(11, 10)]
  expect run(plan_of([asks, [when(:joins), send("B")]]), newcomer, 99).sent()
    == [(11, 10), (21, 11), (14, 15)]
}

fn Story.entry_hours(self) -> List<Hour> { @entries_by_rank[0].map(entry => entry.entered_at) }

test "the rest puts off an entry, and there's no third without another workout" {
  story = run(lapse(), working_out_on([5]), run_end)
  expect story.entry_hours() == [4, 10].map(ten_on)
  expect story.entries_by_rank[0].map(it => (it.status, it.ended_at else 0))
    == [(:removed, ten_on(5)), (:finished, ten_on(12))]
  expect story.sent() == [(11, ten_on(4)), (11, ten_on(10)), (13, ten_on(12))]
  expect story.mailbox.sent.map(message => message.letter.entry_index) == [0, 1, 1]
}

test "an entry isn't in the story until its hour has been played" {
  expect run(lapse(), working_out_on([5]), ten_on(10)).statuses() == [:removed]
  expect run(lapse(), working_out_on([5]), ten_on(10) + 1).statuses() == [:waiting]
}

test "a workout in the hour when the rest ends puts the entry off again" {
  expect run(lapse(), working_out_on([5, 10]), run_end).entry_hours() == [4, 13].map(ten_on)
}

test "unsubscribing in the hour when the rest ends rules the entry out" {
  story = run(lapse(), Member { ..working_out_on([5]), unsubscribed_at: ten_on(10) }, run_end)
  expect story.entry_hours() == [ten_on(4)] and story.statuses() == [:removed]
  expect story.sent() == [(11, ten_on(4))]
}

test "a member who has used all their entries doesn't enter again" {
  story = run(lapse(), working_out_on([5, 15, 25, 35]), run_end)
  expect story.entry_hours() == [4, 10, 18].map(ten_on) and story.statuses() == [:finished]
  expect story.sent()
    == [(11, ten_on(4)), (11, ten_on(10)), (13, ten_on(12)), (11, ten_on(18)), (13, ten_on(20))]
}

test "the cap spans entries" {
  story = run(lapse(weekly_cap: 1), working_out_on([5]), run_end)
  expect story.sent() == [(11, ten_on(4)), (11, ten_on(11))]
  expect story.mailbox.sent[1].letter.holds == [Hold { since: ten_on(10), obstacle: :cap_reached }]
  expect story.dropped() == [(13, ten_on(15), :expired)]
  expect story.mailbox.dropped[0].letter.due == ten_on(13)
  expect story.statuses() == [:finished] and story.entries_by_rank[0][1].ended_at == ten_on(15)
}

test "a workout count for a later entry leaves out the hour of entering, and has the present one" {
  plan = plan_of([[when(:logs_workout(2), most_entries: 10, rest_days: 1)]])
  expect run(plan, working_out_on([1, 2, 3, 4, 5]), run_end).entry_hours() == [2, 4].map(ten_on)
}

test "joining and renewing never repeat, whatever their settings" {
  plan = plan_of([[when(each(:joins, :nears_renewal(30)), most_entries: 10, rest_days: 1)]])
  expect run(plan, working_out_on([2, 4, 6]), run_end).entry_hours() == [10]
}

test "a campaign doesn't count its own earlier entries as other messages" {
  trigger = when(:logs_workout(1), most_entries: 2, rest_days: 1)
  plan = plan_of([[trigger, send("Hi"), :condition(:heard_from_others(30)), send("Yes")]])
  expect run(plan, working_out_on([2, 4]), run_end).sent() == [(11, ten_on(2)), (11, ten_on(4))]
}

test "a workout count repeats, and a condition tells the first entry from the others" {
  trigger = when(:logs_workout(2), most_entries: 10, rest_days: 3)
  var plan = plan_of(
    [[trigger, :wait(24), :condition(:entered_before), send("Again")], [send("First")]],
    policy: lapse().policy,
  )
  plan.cards[2].otherwise = 20
  story = run(plan, Member { ..working_out_on([1, 2, 3, 4, 5, 6, 7, 8]), joined_at: 9 }, run_end)
  expect story.entry_hours() == [2, 6, 10].map(ten_on)
  expect story.sent() == [(20, ten_on(3)), (13, ten_on(7)), (13, ten_on(11))]

  traffic = Traffic([story])
  expect traffic.through(Outlet { card: 12 }) == 2
  expect traffic.through(Outlet { card: 12, branch: :otherwise }) == 1
}

test "a shared card asks about earlier entries into the campaign that brought the member there" {
  var plan = plan_of([
    [when(:logs_workout(1), most_entries: 2, rest_days: 1), :condition(:entered_before)],
    [when(:logs_workout(3))],
  ])
  plan.cards[2].next = 11
  story = run(plan, working_out_on([2, 4, 6]), run_end)
  expect story.entries_by_rank.map(entries => entries.map(it => it.trail[1].branch))
    == [[:otherwise, :next], [:otherwise]]
}

fn Story.lost_nothing(self) -> Bool {
  @mailbox.dropped.is_empty() and not @mailbox.sent.any(message => message.is_late())
}

test "a message goes at its time that day, even in the hour of reaching its card" {
  story = run(evening_nudge(), joining_at(each(10, 17)), run_end)
  expect story.sent() == [(11, 17), (13, 24 + 17)] and story.lost_nothing()
}

test "a message whose time has passed goes the next day, and those hours don't count as held" {
  story = run(evening_nudge(patience: each(48, 1)), joining_at(18), run_end)
  expect story.sent() == [(11, 24 + 17), (13, 48 + 17)] and story.lost_nothing()
}

test "until a message's time comes, the member is waiting on its card" {
  story = run(evening_nudge(), joining_at(18), 24)
  counts = ledger([story], 0)
  expect (counts.entered, counts.waiting) == (1, 1) and Traffic([story]).at(11).waiting == 1
  expect story.sent() == [] and story.lost_nothing()
}

test "of two messages in a row, the second waits a day only if its time is the same or earlier" {
  (time, hour) = each((17, 24 + 17), (18, 18), (16, 24 + 16))
  story = run(on_joining([send("A", at: 17), send("B", at: time)]), newcomer, run_end)
  expect story.sent() == [(11, 17), (12, hour)] and story.lost_nothing()
}

test "of two messages for 22:00, the second is due on the day when the held first one goes" {
  story = run(on_joining([send("A", at: 22), send("B", at: 22)]), newcomer, run_end)
  expect story.mailbox.sent.map(it => (it.letter.due, it.at)) == [(22, 24 + 8), (24 + 22, 48 + 8)]
}

test "a message with no time that goes at 17:00 puts off the next one for 17:00 by a day" {
  story = run(on_joining([send("A"), send("B", at: 17)]), joining_at(17), run_end)
  expect story.sent() == [(11, 17), (12, 24 + 17)] and story.lost_nothing()
}

test "a workout or unsubscribing drops a scheduled message in that hour, up to its very time" {
  hour = each(15, 17)
  (member, reason) = each(
    (Member { ..newcomer, workouts: [hour] }, DropReason.worked_out),
    (Member { ..newcomer, unsubscribed_at: hour }, DropReason.unsubscribed),
  )
  story = run(evening_nudge(ends_on_workout: true), member, run_end)
  expect story.sent() == [] and story.statuses() == [:removed]
  expect story.dropped() == [(11, hour, reason)] and story.mailbox.dropped[0].letter.holds == []
}

test "a time in quiet hours is held from then, for as long as the card allows" {
  story = run(on_joining([send("A", patience: 10, at: 22)]), newcomer, run_end)
  expect story.sent() == [(11, 24 + 8)]
  expect story.mailbox.sent[0].letter.holds == [Hold { since: 22, obstacle: :quiet_hours }]
  expect run(on_joining([send("A", patience: 9, at: 22)]), newcomer, run_end).dropped()
    == [(11, 24 + 7, :expired)]
}

test "a higher priority that isn't due yet holds nobody up, and keeps no room under the cap" {
  plan = plan_of(
    [[when(:joins), send("A", patience: 3, at: 17)], [when(:joins), send("B", patience: 2)]],
    policy: Policy { ..quiet_until_noon, weekly_cap: 1 },
  )
  story = run(plan, newcomer, 99)
  expect story.sent() == [(21, 12)] and story.dropped() == [(11, 20, :expired)]
}

test "when two campaigns choose the same time, the higher priority gets it" {
  plan = plan_of([[when(:joins), :wait(2), send("A", at: 17)], [when(:joins), send("B", at: 17)]])
  story = run(plan, newcomer, 99)
  expect story.sent() == [(12, 17), (21, 18)]
  expect story.mailbox.sent[1].letter.holds == [Hold { since: 17, obstacle: :outranked(0) }]
}
