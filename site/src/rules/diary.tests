import ./fixtures { newcomer, plan_of, send, when }
import ./member { Member }
import ./story { run }
import ./verdict { Tolerance, judge }

test "a diary shades the burst and the silence, and hides the future" {
  plan = plan_of([
    [when(:joins), send("A"), send("B"), :wait(24), send("C")],
    [when(:joins), send("D", patience: 1)],
  ])
  member = Member { ..newcomer, joined_at: 30, workouts: [80, 900], unsubscribed_at: 30 * day }
  story = run(plan, member, 33 * day)
  diary = days(story, judge(story, Tolerance {}))

  expect diary[..5].map(it => it.shade) == [:outside, :burst, :burst, :plain, :silence]
  expect diary[29..34].map(it => it.shade)
    == [:silence, :unsubscribed, :unsubscribed, :unsubscribed, :outside]
  expect diary.filter(it => it.has_workout).map(it => it.number) == [4]
  expect diary[1].sent == [0, 0] and diary[1].dropped == [1] and diary[2].sent == [0]
}
