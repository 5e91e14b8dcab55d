import ./crowd
import ./editing
import ./fixtures {
  evening_welcome, members, never_comes, newcomer, plan_of, repeating_comeback, run_end, send, when,
}
import ./samples { Sample }

fn four_members() -> Report {
  plan = plan_of([
    [when(:joins), send("A"), send("B")],
    [when(:nears_renewal(1)), send("C", patience: 1), send("D")],
  ])
  people = [
    Member { ..newcomer, renews_at: 20, workouts: [300] },  // Gets A, B and D, and loses C.
    Member { ..newcomer, renews_at: never_comes },
    Member { ..newcomer, renews_at: never_comes, joined_at: 20 },
    Member { ..newcomer, renews_at: never_comes, joined_at: -99 },  // Gets nothing.
  ]

  Report(plan, people, Tolerance {}, 600)
}

expect four_members().totals()
  == Totals { pestered: 1, forgotten: 3, sent: 7, delayed: 1, dropped: 1 }

expect four_members().usual_collision() == some(([0, 1], 1))
expect four_members().usual_last_word() == some((some(12), 2))

fn totals_of(plan: Plan, seed: Int) -> Totals {
  Report(plan, crowd.invent(seed), Tolerance {}, run_end).totals()
}

expect Sample.all.all(sample => sample.plan().is_sound())

test "each of the first three campaigns pesters nobody by itself" {
  kept = each(1, 11, 21)
  var plan = Sample.alone.plan()
  plan.cards.retain(card => card.id == kept or card.step is not :trigger(_))
  expect totals_of(plan, 1).sent > 200
  expect totals_of(plan, 1).pestered == 0
}

test "the page's challenge can be met without giving up a message" {
  var plan = Sample.together.plan()
  editing.set_step(edit plan, 27, :wait(72))
  totals = totals_of(plan, 1)
  expect (totals.pestered, totals.forgotten, totals.dropped) == (0, 0, 0)
}

test "designing the campaigns together spares most of the pestered and the forgotten" {
  seed = each(1..5)
  alone = totals_of(Sample.alone.plan(), seed)
  together = totals_of(Sample.together.plan(), seed)
  expect together.pestered < alone.pestered / 3
  expect together.forgotten < alone.forgotten / 3
}

expect totals_of(Sample.alone.plan(), 1)
  == Totals { pestered: 50, forgotten: 43, sent: 1334, delayed: 305, dropped: 72 }

expect totals_of(repeating_comeback(), 1)
  == Totals { pestered: 62, forgotten: 41, sent: 1616, delayed: 357, dropped: 81 }

test "a welcome that's set to 17:00 reaches every new member at that time" {
  report = Report(evening_welcome(), members, Tolerance {}, run_end)
  welcomes = report.stories.flat_map(story => story.mailbox.sent).filter(it => it.letter.card == 2)
  expect welcomes.size == 126 and welcomes.all(it => it.at % 24 == 17 and not it.is_late())
  expect report.totals()
    == Totals { pestered: 53, forgotten: 43, sent: 1327, delayed: 281, dropped: 77 }
}

test "a time inside quiet hours with a short hold drops every one of that card's messages" {
  var plan = Sample.alone.plan()
  editing.set_step(edit plan, 12, send("We miss you", patience: 2, at: 5))
  flow = Report(plan, members, Tolerance {}, run_end).traffic.at(12)
  expect (flow.sent, flow.dropped) == (0, 260)
}
