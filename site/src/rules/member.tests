import ./fixtures { newcomer }

fn with_history(joined_at: Hour, workouts: [Hour]) -> Member {
  Member { ..newcomer, joined_at, workouts }
}

test "someone who never works out is idle from when they join" {
  expect newcomer.first_idle_for(48) == 58
}

test "each workout starts the count again, even one in the last hour" {
  expect with_history(10, [20, 68, 117]).first_idle_for(48) == 116
}

test "a break before the launch counts only if it's still going on" {
  expect with_history(-500, [-400, 5]).first_idle_for(48) == 0
  expect with_history(-500, [-400, -10]).first_idle_for(48) == 38
}

test "recent workouts include this hour's, and none from the future" {
  expect with_history(0, [52, 53, 100, 101]).workouts_in_last(48, 100) == 2
}
