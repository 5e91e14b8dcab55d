import ./fixtures { plan_of }
import ./random_fixtures { busy_plan }

test "after tidying, no cards overlap and every wire runs downward" {
  var plan = busy_plan(each(0..50))
  tidy(edit plan)
  for card in plan.cards {
    expect plan.cards.count(other => overlap(card.spot, other.spot)) == 1
    expect card.targets().all(target => plan.card(target).spot.y > card.spot.y + card_height)
  }
}

test "a dragged card lines up with others that are near, but not with itself" {
  plan = plan_of([[:wait(1)], [:wait(1)]])
  expect lined_up(plan, 10, Spot { x: 235, y: 50 }) == Spot { x: 240, y: 50 }
  expect lined_up(plan, 10, Spot { x: 5, y: -5 }) == Spot { x: 5, y: 0 }
}

test "cards that only touch don't overlap" {
  expect overlap(Spot {}, Spot { x: 163, y: -65 })
  expect not overlap(
    Spot {},
    each(Spot { x: 164 }, Spot { x: -164 }, Spot { y: 66 }, Spot { y: -66 }),
  )
}
