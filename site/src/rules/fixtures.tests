// The hours, members and plans that tests share. The random ones are in random_fixtures.tests.
import ./clock { Hour, HourOfDay }
import ./crowd
import ./editing
import ./member { Member }
import ./plan { Card, Plan, Spot }
import ./policy { Cap, Policy }
import ./samples { Sample }
import ./step { Event, Hours, Message, MostEntries, RestDays, Step, Title, Trigger }

// The first hour after the eight weeks.
pub const run_end = 56 * 24

// The hour of something that doesn't happen in any run.
pub const never_comes = 9999

pub fn ten_on(day: Int) -> Hour { (day - 1) * 24 + 10 }

// These are the people whom the page starts with.
pub const members = crowd.invent(1)
pub const joiners = members.filter(member => member.joined_at >= 0)

// Joins early enough to be forgotten, and neither works out nor unsubscribes.
pub const idler = joiners.first_where(
  it => it.workouts.is_empty() and it.joined_at < 600 and it.unsubscribed_at is none
) else panic("everyone works out")

// The hour when the member unsubscribes or the run ends, whichever is first.
pub fn subscribed_until(member: Member) -> Hour {
  min(member.unsubscribed_at else never_comes, run_end)
}

// Joins at 10:00 on the first day, and does nothing else that a test doesn't add.
pub const newcomer = Member {
  name: "Ada",
  habit: :regular,
  membership: :trial,
  joined_at: 10,
  renews_at: 346,
  workouts: [],
}

pub fn joining_at(hour: Hour) -> Member { Member { ..newcomer, joined_at: hour } }

pub fn working_out_on(days: [Int]) -> Member { Member { ..newcomer, workouts: days.map(ten_on) } }

pub const no_limits = Policy { quiet_from: 0, quiet_until: 0, weekly_cap: 14 }

pub fn when(
  event: Event,
  name: Title = "Campaign",
  ends_on_workout: Bool = false,
  most_entries: MostEntries = 1,
  rest_days: RestDays = 7,
) -> Step {
  :trigger(Trigger { name, hue: 0, event, ends_on_workout, most_entries, rest_days })
}

pub fn send(subject: Title, patience: Hours = 48, at: HourOfDay? = none) -> Step {
  :message(Message { subject, patience, send_at: at })
}

// Wires each list of steps in a line. The first list's cards are 10, 11 and so on, and the second's
// start at 20.
pub fn plan_of(chains: [List<Step>], policy: Policy = no_limits) -> Plan {
  var cards = List<Card>()
  for column, chain in chains {
    for row, step in chain {
      id = 10 * (column + 1) + row
      next = if row + 1 < chain.size { some(id + 1) } else { none }
      cards.push(Card { id, step, spot: Spot { x: 240 * column, y: 120 * row }, next })
    }
  }

  Plan { cards, policy }
}

// Both write to each new member at once, and the cap has room for only one.
pub fn rivals() -> Plan {
  plan_of(
    [
      [when(:joins, name: "First"), send("A", patience: 1)],
      [when(:joins, name: "Second"), send("B", patience: 1)],
    ],
    policy: Policy { ..no_limits, weekly_cap: 1 },
  )
}

// The trigger is card 10, and A, the wait and B are 11, 12 and 13.
pub fn lapse(weekly_cap: Cap = 4) -> Plan {
  trigger = when(:goes_idle(3), name: "Lapse", ends_on_workout: true, most_entries: 3, rest_days: 5)
  plan_of([[trigger, send("A"), :wait(48), send("B")]], policy: Policy {
    quiet_from: 21,
    quiet_until: 8,
    weekly_cap,
  })
}

// One campaign that starts on joining, under the shared rules of "Designed alone". Its steps are
// cards 11, 12 and so on.
pub fn on_joining(steps: [Step], ends_on_workout: Bool = false) -> Plan {
  plan_of(
    [[when(:joins, ends_on_workout: ends_on_workout)] + steps],
    policy: Sample.alone.plan().policy,
  )
}

pub fn evening_nudge(patience: Hours = 48, ends_on_workout: Bool = false) -> Plan {
  on_joining([send("A", patience, at: 17), :wait(24), send("B")], ends_on_workout)
}

pub fn repeating_comeback() -> Plan {
  var plan = Sample.alone.plan()
  comeback = plan.campaigns()[1]
  editing.set_step(edit plan, comeback.id, :trigger(Trigger {
    ..comeback.trigger,
    most_entries: 3,
  }))

  plan
}

pub fn evening_welcome() -> Plan {
  var plan = Sample.alone.plan()
  editing.set_step(edit plan, 2, send("Welcome aboard!", at: 17))
  plan
}

// The page saved this before campaigns could repeat.
pub const old_file = `{"cards":[{"id":10,"step":{"trigger":{"name":"Old","hue":0,`
  + `"event":{"goes_idle":4},"ends_on_workout":true}},"spot":{"x":0,"y":0}}],`
  + `"policy":{"quiet_from":0,"quiet_until":0,"weekly_cap":14}}`
