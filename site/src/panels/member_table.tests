import test_tabs { css, role, wait }
import ../helpers { joiners, open_with }
import ../rules/plan { plan_of, send, when }

with test_tabs

test "a member can be found by name, and their row and inbox agree" {
  tab = open_with(plan_of([
    [when(:joins), send("A"), send("B"), send("C")],
    [when(:joins), send("D", patience: 1), send("E", patience: 1), send("F")],
  ]))
  idler = joiners.first_where(
    it => it.workouts.is_empty() and it.joined_at < 600 and it.unsubscribed_at is none
  ) else panic("everyone works out")
  tab.click(role(:tab, "Members"))
  tab.type(css(".members input[type=search]"), idler.name)
  wait(1s)

  silence = "{(1344 - (idler.joined_at + 3)) / 24} days"
  expect tab.texts(css("tbody :is(th, td)"))
    == [idler.name, "", "Pestered and forgotten", "4", "1", "2", silence]
  expect tab.count(css(".strip .sent")) == 4 and tab.count(css(".strip .workout")) == 0
  tab.click(css(".row-link"))
  expect tab.texts(css(".letter strong")) == ["A", "D", "B", "E", "C", "F"]
}
