import ./crowd
import ./member { Member, newcomer }
import ./model { busy_plan }
import ./plan { plan_of, send, when }
import ./policy { Policy }
import ./story { run }

fn told(member: Member, until: Hour) -> List<Text> {
  plan = plan_of(
    [
      [when(:joins, name: "First"), send("A")],
      [when(:joins, name: "Second", ends_on_workout: true), send("B", patience: 30)],
    ],
    policy: Policy { quiet_from: 9, quiet_until: 12, weekly_cap: 1 },
  )
  mailbox = run(plan, member, until).mailbox
  entries(mailbox).flat_map(entry => {
    ["{entry.fate.label} at {entry.at}"] + entry.reasons(mailbox, plan.campaigns())
  })
}

test "a message tells of each thing that held it up, in order" {
  expect told(newcomer, 99) == [
    "Delayed at 12",
    "Held 2 hours by quiet hours, 09:00 to 12:00.",
    "Dropped at 40",
    "Held 2 hours by quiet hours, 09:00 to 12:00.",
    "Held 1 hour behind First, which has a higher priority.",
    "Held 1 day 3 hours by the weekly cap, after 1 from First.",
    "It was dropped, since it may wait no longer than that.",
  ]
}

expect told(newcomer, 24)[2] == "Still held at 24"
expect told(newcomer, 24).last() == "Held 11 hours by the weekly cap, after 1 from First."

expect told(Member { ..newcomer, unsubscribed_at: 20 }, 99).last()
  == "It was dropped when the member unsubscribed."

expect told(Member { ..newcomer, workouts: [20] }, 99).last()
  == "It was dropped when a workout ended the campaign."

test "a message that isn't due yet isn't listed as held" {
  story = run(plan_of([[when(:joins), send("A"), send("B")]]), newcomer, 11)
  expect entries(story.mailbox).map(entry => entry.fate) == [:on_time]
}

test "every hour that a message lost has a reason, and the reason is true" {
  seed = each(0..30)
  plan = busy_plan(seed)
  for member in crowd.invent(seed)[..40] {
    mailbox = run(plan, member, 1000).mailbox
    for entry in entries(mailbox) {
      expect entry.reasons(mailbox, plan.campaigns()).is_empty() == (entry.fate == :on_time)
      for hour in entry.letter.due..entry.at {
        hold = entry.letter.holds.last_where(it => it.since <= hour) else panic("no reason")
        expect match hold.obstacle {
          :quiet_hours => plan.policy.is_quiet(hour)
          :cap_reached => mailbox.sent.count(it => 0 < hour - it.at < 168) == plan.policy.weekly_cap
          :outranked(rank) => {
            rank < entry.letter.rank
              and mailbox.sent.any(it => it.at == hour and it.letter.rank == rank)
          }
        }
      }
    }
  }
}
