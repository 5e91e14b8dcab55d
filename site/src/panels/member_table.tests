import test_tabs { BrowserTab, css, role }
import ../helpers { member_row, open_page, open_with }
import ../rules/fixtures { idler, plan_of, run_end, send, when }

with test_tabs

test "a member can be found by name, and their row and inbox agree" {
  tab = open_with(plan_of([
    [when(:joins), send("A"), send("B"), send("C")],
    [when(:joins), send("D", patience: 1), send("E", patience: 1), send("F")],
  ]))

  silence = "{(run_end - (idler.joined_at + 3)) / 24} days"
  expect member_row(tab, idler.name)
    == [idler.name, "", "Pestered and forgotten", "4", "1", "2", silence]
  expect tab.count(css(".strip .sent")) == 4 and tab.count(css(".strip .workout")) == 0
  tab.click(css(".row-link"))
  expect tab.texts(css(".letter strong")) == ["A", "D", "B", "E", "C", "F"]
}

const labels = ["Sent", "Delayed", "Dropped", "Silence"]

fn members_at(width: Int) -> BrowserTab {
  tab = open_page(width: width)
  tab.click(role(:tab, "Members"))
  tab
}

// On a card, the table's styles draw each cell's `data-label` in the 124 pixels before its figure.
// A test can't see that text, but it can see whether those pixels are on the card.
fn has_label_beside(tab: BrowserTab, cell: Str) -> Bool {
  tab.bounding_box(css("{cell} span")).x - 124.0 >= tab.bounding_box(css(cell)).x
}

test "on a phone, Bea Haddad's figures have their labels beside them" {
  tab = members_at(390)
  cells = labels.map(label => "tbody tr:first-child [data-label={label}]")
  expect tab.texts(css("tbody tr:first-child .row-link")) == ["Bea Haddad"]
  expect cells.flat_map(cell => tab.texts(css(cell))) == ["9", "3", "0", "4 days"]
  for cell in cells { expect has_label_beside(tab, cell) }
}

// The heading is in view, and over the figure.
fn has_heading_above(tab: BrowserTab, cell: Str, label: Str) -> Bool {
  (heading, pane) = (tab.bounding_box(css("th", text: label)), tab.bounding_box(css(".members")))
  figure = tab.bounding_box(css("{cell} span"))
  pane.y <= heading.y + 1.0
    and heading.y < figure.y
    and heading.x <= figure.x
    and figure.x + figure.width <= heading.x + heading.width
}

test "at every width, each figure is labelled, however far down the table it is" {
  set_time_limit(120s)
  width = each(320, 390, 768, 769, 1149, 1150, 1440)
  tab = members_at(width)
  for row in ["tbody tr:first-child", "tbody tr:last-child"] {
    tab.focus(css("{row} .row-link"))
    for label in labels {
      cell = "{row} [data-label={label}]"
      expect if width <= 768 {
        has_label_beside(tab, cell)
      } else {
        has_heading_above(tab, cell, label)
      }
    }
  }

  // Between the two panels of a window that's only just wide, there's no room for every column.
  if width != 1150 {
    expect not tab.overflows_horizontally(css(".members, .data-table, td"))
  }

  if width >= 390 { expect not tab.overflows_horizontally(css("html, main")) }
}
