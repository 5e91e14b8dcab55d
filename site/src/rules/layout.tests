import ./model { busy_plan }

test "after tidying, no cards overlap and every wire runs downward" {
  var plan = busy_plan(each(0..50))
  tidy(edit plan)
  for card in plan.cards {
    expect plan.cards.count(other => overlap(card.spot, other.spot)) == 1
    expect card.targets().all(target => plan.card(target).spot.y > card.spot.y + card_height)
  }
}
