import ./fixtures { plan_of, send, when }
import ./plan { Branch }
import ./random_fixtures { busy_plan }
import ./samples { Sample }

fn chain() -> Plan { plan_of([[when(:joins), :wait(1), send("Hi")]]) }

expect refusal(chain(), Outlet { card: 12 }, 10) == :into_trigger
expect refusal(chain(), Outlet { card: 12 }, 11) == :endless
expect refusal(chain(), Outlet { card: 12 }, 12) == :endless
expect refusal(chain(), Outlet { card: 10 }, 12) is none

test "only a condition can be given a wire for No" {
  var plan = chain()
  connect(edit plan, Outlet { card: 11, branch: :otherwise }, 12)
  expect plan == chain()
}

test "a wire is made unless that would leave the plan unsound, and nothing else changes" {
  start = busy_plan(each(0..10))
  for position, card in start.cards {
    for target in start.cards {
      for branch in Branch.all {
        var wanted = copy start, plan = copy start
        edit source = wanted.cards[position]
        if branch == :next { source.next = target.id } else { source.otherwise = target.id }
        connect(edit plan, Outlet { card: card.id, branch }, target.id)
        expect plan == if wanted.is_sound() { wanted } else { start }
      }
    }
  }
}

test "removing a card leads both kinds of wire on to its follower, which for a condition is its Yes" {
  var plan = Sample.alone.plan()
  remove(edit plan, 6)
  expect plan.card(4).targets() == [5, 7]
  remove(edit plan, 4)
  expect plan.card(3).targets() == [5]
}

test "an inserted card takes its follower's place, and removing it mends the wire" {
  var plan = chain()
  insert(edit plan, Outlet { card: 10 }, :message)
  expect plan.cards.map(card => (card.id, card.next)) == [(10, 1), (11, 12), (12, none), (1, 11)]
  expect plan.cards.map(card => card.spot.y) == [0, 120 + row_pitch, 240 + row_pitch, 120]

  remove(edit plan, 1)
  expect plan.without_layout() == chain().without_layout()
}

test "a new campaign has the lowest priority, a color of its own and a free spot" {
  var plan = Sample.alone.plan()
  id = next_id(plan)
  add(edit plan, :trigger, plan.cards[0].spot)
  expect plan.campaigns()[3].id == id and plan.campaigns()[3].trigger.hue == 3
  expect plan.cards.count(card => overlap(card.spot, plan.card(id).spot)) == 1
}

type Edit = add(Kind) | insert(Kind) | retype(Kind) | connect(u8) | disconnect | remove

test "no run of edits makes a plan unsound" (edits: List<(u8, Edit)>) {
  var plan = Sample.alone.plan()
  for (choice, change) in edits {
    outlets = plan.cards.flat_map(card => card.outlets())
    if outlets.is_empty() { return }
    outlet = outlets[Int(choice) % outlets.size]
    match change {
      :add(kind) => add(edit plan, kind, Spot {})
      :insert(kind) => insert(edit plan, outlet, kind)
      :retype(kind) => set_step(edit plan, outlet.card, fresh_step(plan, kind))
      :connect(to) => connect(edit plan, outlet, plan.cards[Int(to) % plan.cards.size].id)
      :disconnect => connect(edit plan, outlet, none)
      :remove => remove(edit plan, outlet.card)
    }

    expect plan.is_sound()
  }
}

test "a card is under every point up to its edges, and the one on top comes first" {
  var plan = chain()
  plan.cards[1].spot = Spot { x: 100, y: 0 }
  points = [(0, 0), (-1, 0), (0, -1), (100, 0), (264, 66), (265, 66), (264, 67)]
  expect points.map(((x, y)) => card_under(plan, Spot { x, y }))
    == [10, none, none, 11, 11, none, none]
}
