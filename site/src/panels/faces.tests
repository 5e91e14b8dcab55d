import test_tabs { css }
import ../helpers { open_with }
import ../rules/fixtures { plan_of }

with test_tabs

test "everyone has one face, and the forgotten have a group of their own" {
  tab = open_with(plan_of([]))
  expect tab.count(css(".group button")) == 300
  expect tab.texts(css("#forgotten b")) == ["{tab.count(css(".group.mood-forgotten button"))}"]
}

test "new members can be invented, which can't be undone" {
  tab = open_with(plan_of([]))
  before = tab.name_of(css("#face-150"))
  tab.click("Invent new members")
  expect tab.name_of(css("#face-150")) != before and tab.is_disabled("Undo")
}
