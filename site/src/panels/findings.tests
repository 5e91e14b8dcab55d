import test_tabs { css, open_tab }
import ../helpers { open_with, set_cap }
import ../rules/fixtures { joiners, members, plan_of, send, subscribed_until, when }
import ../rules/member { Member }
import ../rules/plan { Plan }

with test_tabs

// Each new member gets A and B on time, loses C, gets D an hour late and then gets E.
fn pile_up() -> Plan {
  plan_of([
    [when(:joins, name: "First"), send("A"), send("B")],
    [when(:joins, name: "Second"), send("C", patience: 1), send("D"), send("E")],
  ])
}

fn is_idle_for(member: Member, days: Int) -> Bool {
  end = subscribed_until(member)
  starts = member.workouts.filter(hour => hour >= 0) + [max(member.joined_at, 0)]
  starts.any(from => {
    from + days * 24 <= end and not member.workouts.any(hour => from < hour < from + days * 24)
  })
}

test "the findings count the pestered, name the cause and show what a change did" {
  tab = open_with(pile_up())
  all = joiners.size
  expect tab.texts(css("#pestered h2")) == ["{all} pestered"]
  expect tab.is_visible("For {all} of them, First and Second piled up.")
  expect tab.texts(css(".total")) == ["{4 * all}", "{all}", "{all}"]
  expect tab.count(css(".change")) == 0
  legend = "A + or − compares with before your last change."
  expect not tab.is_visible(legend)

  set_cap(tab, 2)
  expect tab.texts(css("#pestered h2")) == ["0 pestered"]
  expect tab.texts(css("#pestered .change")) == ["−{all}"] and tab.is_visible(legend)
  expect tab.texts(css(".total"))[..2] == ["{2 * all}", "0"]
  expect tab.texts(css("dd .change"))[..2] == ["−{2 * all}", "−{all}"]

  tab.type("What counts as pestered", "2 or more messages in 3 days")
  expect tab.is_visible("For {all} of them, that's First by itself.")
}

test "with no campaigns, everyone who stops working out is forgotten" {
  tab = open_with(plan_of([]))
  lapsed = members.count(member => is_idle_for(member, 21))
  expect tab.texts(css("#forgotten h2")) == ["{lapsed} forgotten"]
  expect tab.is_visible("{lapsed} of them had heard nothing at all by then.")

  tab.type("What counts as forgotten", "No workout or message for 7 days")
  expect tab.texts(css("#forgotten b")) == ["{members.count(member => is_idle_for(member, 7))}"]
}

test "a change is measured on the day that's shown" {
  tab = open_with(plan_of([[when(:joins), send("Hi", patience: 1)]]))
  set_cap(tab, 0)
  expect tab.texts(css(".total")) == ["0", "0", "{joiners.size}"]
  tab.type("Day", "10")
  expect tab.texts(css("dd .change"))[0] == "−{joiners.count(member => member.joined_at < 240)}"
}

test "the findings name the last message before the silence, and count who is lost without it" {
  tab = open_with(plan_of([[when(:goes_idle(20)), send("Come back")]]))
  before = tab.texts(css("#forgotten b"))[0].to_int() else panic("not a number")
  expect tab.is_visible("For {before} of them, the silence came after “Come back”.")

  set_cap(tab, 0)
  lapsed = members.count(member => is_idle_for(member, 21))
  expect tab.texts(css("#forgotten .change")) == ["+{lapsed - before}"]
}

test "a change of a thousand or more has its comma" {
  tab = open_tab("/")
  set_cap(tab, 0)
  expect tab.texts(css("dd .change"))[0] == "−1,334"
  tab.click("Undo")
  expect tab.texts(css("dd .change"))[0] == "+1,334"
}
