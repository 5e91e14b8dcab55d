part of plan

// The card's wires all lead into this set, which no wire leaves, and which the card isn't in.
spec fn Plan.keeps_away(self, ids: Set<Int>, id: Int) -> Bool {
  @is_closed(ids) and not ids.has(id) and every to: Int {
    if @leads(id, to) { ids.has(to) }
  }
}

spec fn Plan.never_returns_to(self, id: Int) -> Bool {
  any ids: Set<Int> { @keeps_away(ids, id) }
}

proof fn no_way_back_means_no_loop(plan: Plan) {
  claim if plan.cards.all(card => plan.never_returns_to(card.id)) { plan.has_no_loop() }

  if plan.cards.all(card => plan.never_returns_to(card.id)) {
    prove every group: Group { not plan.goes_round(group) } by { cannot_go_round(plan, group) }
  }
}

// A group that went round would still do so without one of its cards and all that follow that card.
proof fn cannot_go_round(plan: Plan, group: Group) {
  require plan.cards.all(card => plan.never_returns_to(card.id))
  decreases group.ids.size
  claim not plan.goes_round(group)

  if not plan.goes_round(group) { return }
  card = plan.cards.first_where(it => group.ids.has(it.id)) else return
  prove every after: Set<Int> { not plan.keeps_away(after, card.id) } by {
    rest = Group { ids: group.ids.filter(id => id != card.id and not after.has(id)) }

    // Some card of the group leads into this one, and so can't be among those that follow it.
    prove any from in group.ids { plan.leads(from, card.id) }

    prove rest.ids.size > 0
    prove plan.goes_round(rest)
    cannot_go_round(plan, rest)
  }
}

pub proof fn no_new_wire_means_no_new_loop(before: Plan, after: Plan) {
  require before.has_no_loop()
  require every from: Int {
    every to: Int {
      if after.leads(from, to) { before.leads(from, to) }
    }
  }

  claim after.has_no_loop()
}
