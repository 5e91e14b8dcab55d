import ./fixtures { plan_of, when }

const first = plan_of([[when(:joins, name: "First")]])
const second = plan_of([[when(:joins, name: "Second")]])
const blank = Sample.blank.plan()

fn keeping_first() -> ReplacedPlan {
  var replaced = ReplacedPlan()
  replaced.note_replacement(first, blank)
  replaced
}

test "nothing is at risk in replacing an example, or in opening the plan that's already open" {
  expect keeping_first().risk(blank, second) == :nothing
  expect keeping_first().risk(second, second) == :nothing
}

test "replacing work loses the kept plan only if that's neither the one going nor the one coming" {
  expect ReplacedPlan().risk(second, blank) == :replaces_work
  expect keeping_first().risk(first, blank) == :replaces_work
  expect keeping_first().risk(second, first) == :replaces_work
  expect keeping_first().risk(second, blank) == :replaces_work_and_loses_kept
}

test "an example that's replaced doesn't take the kept plan's place" {
  var replaced = keeping_first()
  replaced.note_replacement(blank, each(first, second))
  expect replaced.kept == first
}

test "Undo and Redo swap the kept plan only if it had changed places with another" {
  var replaced = keeping_first()
  replaced.note_undo_or_redo(blank, first)
  expect replaced.kept == first

  replaced.note_replacement(second, first)
  expect replaced.kept == second
  replaced.note_undo_or_redo(first, second)
  expect replaced.kept == first
  replaced.note_undo_or_redo(second, first)
  expect replaced.kept == second
}
