import ./fixtures { newcomer, plan_of, send, when }
import ./member { Member }
import ./step { Step }
import ./story { run }

fn verdict_on(steps: List<Step>, member: Member, until: Hour) -> Verdict {
  judge(run(plan_of([steps]), member, until), Tolerance {})
}

fn three_messages_over(hours: Int) -> List<Step> {
  [when(:joins), send("A"), :wait(1), send("B"), :wait(hours - 1), send("C")]
}

expect verdict_on(three_messages_over(71), newcomer, 200).mood == :pestered
expect verdict_on(three_messages_over(72), newcomer, 200).mood == :fine
expect verdict_on(three_messages_over(71), newcomer, 999).mood == :both

expect verdict_on([], newcomer, 10).mood == :not_joined
expect verdict_on([], newcomer, 10 + 21 * day - 1).mood == :fine
expect verdict_on([], newcomer, 10 + 21 * day).mood == :forgotten

test "a workout or a message breaks a silence" {
  member = Member { ..newcomer, workouts: [100, 2000] }
  verdict = verdict_on([when(:joins), :wait(490), send("Hi")], member, 800)
  expect verdict.silence == Silence { from: 100, to: 500 }
  expect verdict.mood == :fine
}

test "the time before the launch, and after unsubscribing, isn't silence" {
  member = Member { ..newcomer, joined_at: -900, workouts: [-800], unsubscribed_at: 50 }
  expect verdict_on([], member, 999).silence == Silence { from: 0, to: 50 }
}
