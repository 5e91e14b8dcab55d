// What the page tests share.
import json
import test_tabs { BrowserTab, css, open_blank_tab }
import ./rules/plan { Plan, parse }

pub fn open_with(start: Plan) -> BrowserTab {
  tab = open_blank_tab()
  tab.resize(1440, 900)
  tab.store(:local, "journeys.plan", json.encode(start))
  tab.visit("/")
  tab
}

pub fn saved_plan(tab: BrowserTab) -> Plan {
  parse(tab.stored(:local, "journeys.plan") else "") else panic("no sound plan is saved")
}

// Pestered, forgotten, sent, delayed and dropped.
pub fn headlines(tab: BrowserTab) -> List<Text> {
  tab.texts(css("#pestered b, #forgotten b, .total"))
}

pub fn enter(tab: BrowserTab, field: Str, text: Str) {
  tab.type(field, text)
  tab.press("enter")
}

pub fn notices(tab: BrowserTab) -> List<Text> {
  tab.texts(css("[data-kind=warning], [role=alert]")).map(text => text.replace("×", "").trim())
}
