test "a seed always gives the same people, and another seed gives others" {
  expect invent(1) == invent(1)
  expect invent(1) != invent(2)
}

test "everyone has a name of their own, and a history that could have happened" {
  members = invent(each(0..5))
  expect Set.of(members.map(member => member.name)).size == 300
  for member in members {
    expect member.workouts == member.workouts.sorted()
    expect member.workouts.all(workout => member.joined_at < workout < run_days * day)
    expect member.renews_at > max(member.joined_at, 0)
    expect member.is_subscribed(max(member.joined_at, 0))
  }
}

test "the crowd has every habit, and some who unsubscribe" {
  members = invent(1)
  for habit in Habit.all { expect members.count(member => member.habit == habit) >= 15 }
  expect 20 <= members.count(member => member.unsubscribed_at is not none) <= 60
}
