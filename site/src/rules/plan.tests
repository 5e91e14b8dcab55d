import ./fixtures { old_file, plan_of, send, when }

fn sample() -> Plan {
  plan_of([[when(:joins, name: "A"), :wait(1), send("Hi")], [when(:joins, name: "B")]])
}

expect sample().campaigns().map(campaign => campaign.trigger.name) == ["A", "B"]
expect sample().downstream([11]) == Set.of([11, 12])
expect parse(json.encode(sample())) == sample()
expect parse("not a plan") is none

test "a card that two campaigns share has neither's color" {
  var plan = sample()
  plan.cards[3].next = 12
  expect plan.hues().keys().sorted() == [10, 11, 20]
}

test "a saved plan is refused if a wire loops, dangles or enters a trigger" {
  var plan = sample()
  plan.cards[2].next = each(11, 12, 99, 20)
  expect parse(json.encode(plan)) is none
}

test "a saved plan is refused if two cards share an id" {
  var plan = sample()
  plan.cards[3].id = 10
  expect parse(json.encode(plan)) is none
}

test "a saved plan is refused if a wait has two ways out" {
  var plan = sample()
  plan.cards[1].otherwise = 12
  expect parse(json.encode(plan)) is none
}

expect parse(old_file) == plan_of([
  [when(:goes_idle(4), name: "Old", ends_on_workout: true, most_entries: 1, rest_days: 7)],
])

test "a saved plan is refused if its entries or its rest are out of range" {
  (field, most) = each(("most_entries", 10), ("rest_days", 30))
  number = each(0, 1, most, most + 1)
  edited = old_file.replace(`"hue":0`, `"hue":0,` + "\"{field}\":{number}")
  expect (parse(edited) is not none) == (1 <= number <= most)
}

// The page saved this before a message could have a time.
const untimed_file = `{"cards":[{"id":10,"step":{"message":{"subject":"Hi","patience":48}},`
  + `"spot":{"x":0,"y":0}}],"policy":{"quiet_from":0,"quiet_until":0,"weekly_cap":14}}`

expect parse(untimed_file) == plan_of([[send("Hi", at: none)]])

test "a saved message keeps its time, and is refused if that's no hour of the day" {
  number = each(-1, 0, 23, 24)
  edited = untimed_file.replace(`"patience":48`, `"patience":48,"send_at":` + "{number}")
  expect parse(edited) == HourOfDay.of(number).map(time => plan_of([[send("Hi", at: time)]]))
}
