part of editing

spec fn never_leads_to(plan: Plan, start: Int, end: Int) -> Bool {
  any ids: Set<Int> { plan.is_closed(ids) and ids.has(start) and not ids.has(end) }
}

// A new circle would have to lie all after the target or all outside that, so it isn't new.
proof fn a_wire_with_no_way_back_is_safe(before: Plan, after: Plan, source: Int, target: Int?) {
  require before.has_no_loop()
  require every from: Int {
    every to: Int {
      if after.leads(from, to) {
        before.leads(from, to)
          or (from == source and to == target and never_leads_to(before, to, source))
      }
    }
  }

  claim after.has_no_loop()

  if target is some(start) and never_leads_to(before, start, source) {
    prove every group: Group { not after.goes_round(group) } by {
      prove every ids: Set<Int> {
        not (before.is_closed(ids) and ids.has(start) and not ids.has(source))
      } by {
        outside = Group { ids: group.ids.filter(id => not ids.has(id)) }
        prove if outside.ids.size > 0 { before.goes_round(outside) }

        // Otherwise the source isn't in the group, so the group has no use for the new wire.
        prove if outside.ids.size == 0 { before.goes_round(group) }
      }
    }
  }
}

// A circle that skips a card was already one with that card in it.
proof fn a_shortcut_is_safe(before: Plan, after: Plan, skipped: Int) {
  require before.has_no_loop()
  require every from: Int {
    every to: Int {
      if after.leads(from, to) {
        before.leads(from, to) or (before.leads(from, skipped) and before.leads(skipped, to))
      }
    }
  }

  claim after.has_no_loop()

  prove every group: Group {
    if after.goes_round(group) {
      before.goes_round(group) or before.goes_round(Group { ids: group.ids + [skipped] })
    }
  }
}
