// What the page tests share.
import json
import test_tabs { BrowserTab, css, open_blank_tab, open_tab, role, wait }
import ./rules/plan { Plan, parse }

// Opens the page as a first visit finds it, on "Designed alone".
pub fn open_page(width: Int = 1440) -> BrowserTab {
  tab = open_tab("/")
  tab.resize(width, 900)
  tab
}

pub fn open_with(start: Plan) -> BrowserTab {
  tab = open_blank_tab()
  tab.resize(1440, 900)
  tab.store(:local, "journeys.plan", json.encode(start))
  tab.visit("/")
  tab
}

pub fn saved_plan(tab: BrowserTab) -> Plan {
  parse(tab.stored(:local, "journeys.plan") else "") else panic("no sound plan is saved")
}

// Saves a plan as another tab would while this one is frozen, and so doesn't hear of it.
pub fn save_unheard(tab: BrowserTab, newer: Plan) {
  tab.store(:local, "journeys.plan", json.encode(newer), is_heard: false)
}

// Pestered, forgotten, sent, delayed and dropped.
pub fn headlines(tab: BrowserTab) -> List<Text> {
  tab.texts(css("#pestered b, #forgotten b, .total"))
}

pub const alone_headlines: List<Text> = ["50", "43", "1,334", "305", "72"]
pub const together_headlines: List<Text> = ["4", "0", "1,085", "141", "0"]

pub fn fill_in(tab: BrowserTab, field: Str, text: Str) {
  tab.type(field, text)
  tab.press("enter")
}

pub fn set_cap(tab: BrowserTab, cap: Int) { tab.type("Weekly cap", "{cap} messages in any 7 days") }

pub fn choose(tab: BrowserTab, example: Str) {
  tab.click("Examples")
  tab.click(example)
}

// Chooses an example over the marketer's own work, and agrees when the page asks.
pub fn choose_and_replace(tab: BrowserTab, example: Str) {
  choose(tab, example)
  tab.click("Replace")
}

pub fn upload(tab: BrowserTab, name: Str, contents: [u8]) {
  tab.add_file(name, "application/json", contents)
  tab.type("Open a plan", name)
}

// This leaves the pointer down.
pub fn drag_to_bare_canvas(tab: BrowserTab, piece: Str, x: F64 = 400.0) {
  tab.hover(css(piece))
  tab.pointer_down()
  tab.point_at(css("#canvas"), x, 500.0)
}

// Searches for the member under Members, and reads their row.
pub fn member_row(tab: BrowserTab, name: Str) -> List<Text> {
  tab.click(role(:tab, "Members"))
  tab.type(css(".members input[type=search]"), name)
  wait(1s)
  tab.texts(css("tbody :is(th, td)"))
}

pub fn notices(tab: BrowserTab) -> List<Text> {
  tab.texts(css("[data-kind=warning], [role=alert]")).map(text => text.replace("×", "").trim())
}
