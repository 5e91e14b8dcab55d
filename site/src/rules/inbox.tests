import ./crowd
import ./editing
import ./fixtures {
  evening_nudge, joining_at, members, newcomer, on_joining, plan_of, run_end, send, when,
}
import ./member { Member }
import ./policy { Policy }
import ./random_fixtures { busy_plan, timed_plan }
import ./samples { Sample }
import ./story { run }

fn told(member: Member, until: Hour) -> List<Text> {
  plan = plan_of(
    [
      [when(:joins, name: "First"), send("A")],
      [when(:joins, name: "Second", ends_on_workout: true), send("B", patience: 30)],
    ],
    policy: Policy { quiet_from: 9, quiet_until: 12, weekly_cap: 1 },
  )
  told_under(plan, member, until)
}

fn told_under(plan: Plan, member: Member, until: Hour) -> List<Text> {
  mailbox = run(plan, member, until).mailbox
  lines(mailbox, plan).flat_map(line => {
    ["{line.fate.label} at {line.at}"] + line.reasons(mailbox, plan.campaigns())
  })
}

test "a message tells of each thing that held it up, in order" {
  expect told(newcomer, 99) == [
    "Delayed at 12",
    "Held 2 hours by quiet hours, 09:00 to 12:00.",
    "Dropped at 40",
    "Held 2 hours by quiet hours, 09:00 to 12:00.",
    "Held 1 hour behind First, which has a higher priority.",
    "Held 1 day 3 hours by the weekly cap, after 1 from First.",
    "It was dropped, since it may wait no longer than that.",
    "In its last hour, it was stopped by the weekly cap, after 1 from First.",
  ]
}

expect told(newcomer, 24)[2] == "Still held at 24"
expect told(newcomer, 24).last() == "Held 11 hours by the weekly cap, after 1 from First."

expect told(Member { ..newcomer, unsubscribed_at: 20 }, 99).last()
  == "It was dropped when the member unsubscribed."

expect told(Member { ..newcomer, workouts: [20] }, 99).last()
  == "It was dropped when a workout ended the campaign."

test "a message that isn't due yet isn't listed as held" {
  plan = plan_of([[when(:joins), send("A"), send("B")]])
  expect lines(run(plan, newcomer, 11).mailbox, plan).map(line => line.fate) == [:on_time]
}

test "a message with a time is scheduled until that hour is played, and then sent on time" {
  expect told_under(evening_nudge(), joining_at(18), each(19, 24, 41)) == ["Scheduled at 41"]
  expect told_under(evening_nudge(), joining_at(18), 42) == ["Sent at 41"]
  expect told_under(evening_nudge(), newcomer, run_end) == ["Sent at 17", "Sent at 41"]
}

test "a message for midnight is scheduled when the day ends, even right after another" {
  plan = plan_of([[when(:joins), send("A", at: 23), send("B", at: 0)]])
  expect told_under(plan, newcomer, 24) == ["Sent at 23", "Scheduled at 24"]
}

test "a message that can't go at its time is listed as held from then" {
  expect told_under(on_joining([send("A", at: 22)]), newcomer, 24)
    == ["Still held at 24", "Held 2 hours by quiet hours, 21:00 to 08:00."]
}

test "a message that's dropped before it could go isn't said to have been held" {
  hour = each(15, 17)
  expect told_under(
    evening_nudge(ends_on_workout: true),
    Member { ..newcomer, workouts: [hour] },
    99,
  ) == ["Dropped at {hour}", "It was dropped when a workout ended the campaign."]
}

test "every hour that a message lost has a reason, and the reason is true" {
  seed = each(0..30)
  plan = each(busy_plan(seed), timed_plan(seed))
  for member in crowd.invent(seed)[..40] {
    mailbox = run(plan, member, 1000).mailbox
    for line in lines(mailbox, plan) {
      expect line.reasons(mailbox, plan.campaigns()).is_empty()
        == (line.fate is :on_time | :scheduled)
      for hour in line.letter.due..line.at {
        hold = line.letter.holds.last_where(it => it.since <= hour) else panic("no reason")
        expect match hold.obstacle {
          :quiet_hours => plan.policy.is_quiet(hour)
          :cap_reached => mailbox.sent.count(it => 0 < hour - it.at < 168) == plan.policy.weekly_cap
          :outranked(rank) => {
            rank < line.letter.rank
              and mailbox.sent.any(it => it.at == hour and it.letter.rank == rank)
          }
        }
      }
    }
  }
}

// What an inbox should say of a message's last hour, going only by what the member was sent.
fn true_ending(mailbox: Mailbox, plan: Plan, hour: Hour) -> Text {
  names = plan.campaigns().map(campaign => campaign.trigger.name)
  that_week = mailbox.sent.filter(it => 0 < hour - it.at < 168).map(it => names[it.letter.rank])
  shares = names
    .filter(name => that_week.has(name))
    .map(name => "{that_week.count(it => it == name)} from {name}")
  (from, until) = (plan.policy.quiet_from, plan.policy.quiet_until)

  stopped = "In its last hour, it was stopped by"
  if plan.policy.weekly_cap == 0 { return "{stopped} the weekly cap, which allows no messages." }
  if that_week.size == plan.policy.weekly_cap {
    return "{stopped} the weekly cap, after {list_text(shares)}."
  }

  if plan.policy.is_quiet(hour) {
    return "{stopped} quiet hours, {from.zero_pad(2)}:00 to {until.zero_pad(2)}:00."
  }

  winner = mailbox.sent.first_where(it => it.at == hour) else panic("nothing was in its way")
  "{names[winner.letter.rank]}, which has a higher priority, took its last hour."
}

// The last thing that's said of each message whose hold ran out, once it's seen to be true.
fn checked_endings(plan: Plan, people: [Member]) -> List<Text> {
  var endings = List<Text>()
  for member in people {
    mailbox = run(plan, member, run_end).mailbox
    for line in lines(mailbox, plan) {
      reasons = line.reasons(mailbox, plan.campaigns())
      if line.drop_reason == :expired {
        expect reasons.last() == true_ending(mailbox, plan, line.at)
        endings.push(reasons[reasons.size - 1])
      } else {
        expect not reasons.any(reason => reason.contains("last hour"))
      }
    }
  }

  endings
}

test "every message whose hold runs out is told what really stopped it in its last hour" {
  set_time_limit(120s)
  var endings = List<Text>()
  for seed in 0..40 {
    for start in [busy_plan(seed), timed_plan(seed)] {
      var plan = copy start
      for edit card in plan.cards {
        if edit card.step is :trigger(trigger) { trigger.name = "Campaign {card.id}" }
      }

      endings.append(checked_endings(plan, crowd.invent(seed)[..40]))
    }
  }

  for cause in ["allows no messages", "cap, after", "quiet hours", "higher priority"] {
    expect endings.count(ending => ending.contains(cause)) > 20
  }
}

test "of the holds that run out at 08:00, some lose that hour to Comeback and some to the cap" {
  var plan = Sample.alone.plan()
  editing.set_step(edit plan, 22, send("You renew next week", patience: 1, at: 7))
  endings = checked_endings(plan, members)
  expect endings.size == 64
  expect endings.count(ending => ending.starts_with("Comeback")) == 28
  expect endings.count(ending => ending.contains("weekly cap")) == 36
}
