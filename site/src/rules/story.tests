import ./journey { Status }
import ./mailbox { DropReason, Hold }
import ./member { newcomer }
import ./plan { Card, no_limits, plan_of, send, when }
import ./policy { Policy }

fn Story.sent(self) -> List<(Int, Hour)> {
  @mailbox.sent.map(message => (message.letter.card, message.at))
}

fn Story.dropped(self) -> List<(Int, Hour, DropReason)> {
  @mailbox.dropped.map(drop => (drop.letter.card, drop.at, drop.reason))
}

fn Story.statuses(self) -> List<Status?> { @journeys.map(entries => entries.last()?.status) }

const quiet_until_noon = Policy { ..no_limits, quiet_until: 12 }

test "a journey waits, sends and finishes" {
  plan = plan_of([[when(:joins), send("Hi"), :wait(48), send("Again")]])
  expect run(plan, newcomer, 10).statuses() == [none]
  expect run(plan, newcomer, 58).statuses() == [:waiting]
  expect run(plan, newcomer, 59).statuses() == [:finished]
  expect run(plan, newcomer, 59).sent() == [(11, 10), (13, 58)]
}

test "the higher priority goes first, and the other follows an hour later" {
  story = run(plan_of([[when(:joins), send("A")], [when(:joins), send("B")]]), newcomer, 99)
  expect story.sent() == [(11, 10), (21, 11)]
  expect story.mailbox.sent[1].letter.holds == [Hold { since: 10, obstacle: :outranked(0) }]
}

test "the higher priority gets the week's last place, and the loser goes on without its message" {
  plan = plan_of(
    [[when(:joins), send("A")], [when(:joins), send("B", patience: 5), send("C", patience: 200)]],
    policy: Policy { ..no_limits, weekly_cap: 1 },
  )
  story = run(plan, newcomer, 999)
  expect story.sent() == [(11, 10), (22, 178)]
  expect story.dropped() == [(21, 15, :expired)]
  expect story.statuses() == [:finished, :finished]
}

test "the higher priority wins in its last hour too, when quiet hours end" {
  plan = plan_of(
    [[when(:joins), send("A", patience: 2)], [when(:joins), send("B")]],
    policy: quiet_until_noon,
  )
  story = run(plan, newcomer, 99)
  expect story.sent() == [(11, 12), (21, 13)]
  expect story.dropped() == []
}

test "and when the cap has room again" {
  plan = plan_of(
    [
      [when(:joins), send("A"), :wait(120), send("B", patience: 48)],
      [when(:goes_idle(6)), send("C", patience: 48)],
    ],
    policy: Policy { ..no_limits, weekly_cap: 1 },
  )
  story = run(plan, newcomer, 999)
  expect story.sent() == [(11, 10), (13, 178)]
  expect story.dropped() == [(21, 202, :expired)]
}

test "unsubscribing drops what's held, ends each journey and starts no more" {
  plan = plan_of(
    [[when(:joins), send("A")], [when(:joins), :wait(9)], [when(:goes_idle(1)), send("B")]],
    policy: quiet_until_noon,
  )
  story = run(plan, Member { ..newcomer, unsubscribed_at: 12 }, 999)
  expect story.sent() == []
  expect story.dropped() == [(11, 12, :unsubscribed)]
  expect story.statuses() == [:removed, :removed, none]
}

test "a workout ends only a campaign that asks for that" {
  plan = plan_of(
    [[when(:joins, ends_on_workout: true), send("A")], [when(:joins), send("B")]],
    policy: quiet_until_noon,
  )
  story = run(plan, Member { ..newcomer, workouts: [11] }, 999)
  expect story.sent() == [(21, 12)]
  expect story.dropped() == [(11, 11, :worked_out)]
  expect story.statuses() == [:removed, :finished]
}

test "each kind of trigger fires at its own time" {
  plan = plan_of([
    [when(:joins)],
    [when(:goes_idle(2))],
    [when(:nears_renewal(3))],
    [when(:logs_workout(2))],
  ])
  veteran = Member { ..newcomer, joined_at: -99, workouts: [-20, 7, 30] }
  entries = run(plan, veteran, 999).journeys.map(it => it.first()?.entered_at)
  expect entries == [none, 30 + 48, 346 - 72, 30]
}

test "a condition takes the wire for its answer" {
  var plan = plan_of([[when(:joins), :wait(48), :condition(:worked_out(2, 2)), send("Yes")]])
  plan.cards[2].otherwise = 99
  plan.cards.push(Card { id: 99, step: send("No") })
  expect run(plan, Member { ..newcomer, workouts: [20, 58] }, 999).sent() == [(13, 58)]
  expect run(plan, Member { ..newcomer, workouts: [20, 59] }, 999).sent() == [(99, 58)]
}

test "a campaign can ask whether another has just written, and doesn't count itself" {
  asks = [when(:joins), send("Hi"), :wait(5), :condition(:heard_from_others(1)), send("Yes")]
  expect run(plan_of([asks]), newcomer, 99).sent() == [(11, 10)]
  expect run(plan_of([asks, [when(:joins), send("B")]]), newcomer, 99).sent()
    == [(11, 10), (21, 11), (14, 15)]
}
