import ./crowd
import ./fixtures { lapse, newcomer, no_limits, plan_of, send, when, working_out_on }
import ./member { Member }
import ./policy { Policy }
import ./random_fixtures { busy_plan, repeating_plan }
import ./story { run }

// By hour 60, two of these have finished, one is waiting, three have been removed and one is yet to
// join. Only the first got "Hi" on time.
fn seven_stories() -> List<Story> {
  plan =
    plan_of([[when(:joins), send("Hi"), :wait(24)]], policy: Policy { ..no_limits, quiet_until: 8 })
  members = [
    newcomer,
    Member { ..newcomer, joined_at: 5 },
    Member { ..newcomer, joined_at: 50 },
    Member { ..newcomer, joined_at: 1, unsubscribed_at: 3 },
    Member { ..newcomer, joined_at: 1, unsubscribed_at: 20 },
    Member { ..newcomer, joined_at: 1, unsubscribed_at: 21 },
    Member { ..newcomer, joined_at: 60 },
  ]

  members.map(member => run(plan, member, 60))
}

expect ledger(seven_stories(), 0)
  == Ledger { entered: 6, entry_count: 6, waiting: 1, finished: 2, removed: 3 }

expect ledger([], 0).entered == 0
expect sent_by_day(seven_stories(), 1)[..4].map(counts => counts[0]) == [4, 0, 1, 0]

test "each card counts who passed, who stayed and what it sent" {
  traffic = Traffic(seven_stories())
  expect traffic.at(10) == Flow { passed_next: 6 }
  expect traffic.at(11) == Flow { passed_next: 5, removed: 1, sent: 5, delayed: 4, dropped: 1 }
  expect traffic.at(12) == Flow { passed_next: 2, waiting: 1, removed: 2 }
}

fn lapsed_twice(days: Int) -> List<Story> { [run(lapse(), working_out_on([5]), days * 24)] }

test "a member who entered twice is counted once, by their latest entry on that day" {
  expect ledger(lapsed_twice(7), 0)
    == Ledger { entered: 1, entry_count: 1, waiting: 0, finished: 0, removed: 1 }
  expect ledger(lapsed_twice(11), 0)
    == Ledger { entered: 1, entry_count: 2, waiting: 1, finished: 0, removed: 0 }
  expect ledger(lapsed_twice(56), 0)
    == Ledger { entered: 1, entry_count: 2, waiting: 0, finished: 1, removed: 0 }
}

test "wires and cards count each of their passes" {
  traffic = Traffic(lapsed_twice(56))
  expect [10, 11, 12, 13].map(card => traffic.at(card).passed()) == [2, 2, 1, 1]
  expect traffic.at(12) == Flow { passed_next: 1, removed: 1 }
}

test "all that the wires bring to a card is accounted for there" {
  seed = each(0..20)
  plan = if each(false, true) { repeating_plan(seed) } else { busy_plan(seed) }
  traffic = Traffic(crowd.invent(seed).map(member => run(plan, member, 60 * seed)))

  var brought = Map<Int, Int>()
  for card in plan.cards {
    for outlet in card.outlets() {
      target = card.target(outlet.branch) else continue
      brought.get_or_insert(target, 0) += traffic.through(outlet)
    }
  }

  for card, count in brought { expect traffic.at(card).arrived() == count }
}
