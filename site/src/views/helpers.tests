import json
import test_tabs { BrowserTab, css, open_blank_tab, open_tab, wait }
import ../rules/helpers as rule_helpers

// Opens the page as if a manager had already pasted these lines.
pub fn open_with(lines: [Str]) -> BrowserTab {
  tab = open_tab("/")
  tab.store(:local, "table", json.encode(lines.join("\n")))
  tab
}

pub fn join(tab: BrowserTab, name: Str, company: Str) {
  tab.type("Your full name", name)
  tab.click("I worked at {company}")
}

// Opens the page with Kim from Ash looking at her first ticket.
pub fn start_shift(lines: [Str]) -> BrowserTab {
  tab = open_with(lines)
  join(tab, "Kim", "Ash")
  tab.click("Start a shift")
  tab
}

pub fn route_to(tab: BrowserTab, name: Str) {
  wait(1s)
  tab.click(css("[role=option]", text: name))
}

pub fn text_of(tab: BrowserTab, selector: Str) -> Text { tab.texts(css(selector)).join(" / ") }

// A Guest answers their one ticket, and asks for their file.
pub fn ask_as_guest(tab: BrowserTab, answer: Str) {
  tab.click("I worked at Ash")
  tab.click("Start a shift")
  route_to(tab, answer)
  tab.click("End shift")
  tab.click("Back to my desk")
  tab.click("Download my progress")
}

pub fn give_name(tab: BrowserTab, name: Str) {
  tab.type("Your full name", name)
  tab.click("Download")
}

// The date is written as 2027-03-11. It leaves the tab under Table.
pub fn set_cutover(tab: BrowserTab, date: Str) {
  tab.click(css("nav a", text: "Table"))
  tab.type("Cutover date", date)
  tab.click("Use this table")
}

// Returns an address that another browser can open. The tab has to be under Table.
pub fn copy_link(tab: BrowserTab) -> Text {
  tab.click("Copy a link for the team")
  "/#{tab.copied()?.cut('#').1 else panic("a link was copied")}"
}

// There a test begins at 04:00 on 1 March, and a day's start isn't the same as in UTC.
pub fn open_in_new_york(address: Str, browser: Str = "tab") -> BrowserTab {
  tab = open_blank_tab(browser: browser)
  tab.set_time_zone("America/New_York")
  tab.visit(address)
  tab
}

// A time in New York, before its clocks change on 14 March.
pub fn local(day: Int, clock: Str) -> Moment { rule_helpers.march(day, clock) + 5h }

// The tab waits on a screen that has no clock, so that days pass at once, and then comes back.
pub fn skip_to(tab: BrowserTab, moment: Moment) {
  tab.click("What changed")
  wait(moment - Clock.now())
  tab.back()
}

// Starts a shift or a rush, answers one ticket a second later or lets its time run out, and goes
// back to the desk.
pub fn work_one(tab: BrowserTab, start: Str, answer: Str?) {
  tab.click(start)
  if answer is some(name) { route_to(tab, name) } else { wait(17s) }
  tab.click("End shift")
  tab.click("Back to my desk")
}

// Kim Lee sits at her desk, with one name to learn.
pub fn open_desk(cutover: Str?, browser: Str = "tab") -> BrowserTab {
  tab = open_in_new_york("/", browser: browser)
  tab.store(:local, "table", `"Ash,Mail,Chat"`)
  tab.store(:local, "cutover", cutover.map(date => Text("\"{date}\"")))
  join(tab, "Kim Lee", "Ash")
  tab
}

pub fn add_progress(tab: BrowserTab, name: Str, bytes: [u8]) {
  tab.add_file(name, "application/json", bytes)
  tab.type(css("input[type=file]"), name)
}

pub fn paste_list(tab: BrowserTab, list: Str) {
  tab.click("Team")
  tab.type("Team list", list)
  tab.click("Add to the team")
}

const people_headings: List<Str> = [
  "Technician", "Formerly of", "Status", "Forecast", "Last answer", "Old habits", "Not learned yet",
  "Settled", "Clock-tested",
]

// The cells that aren't blank, under one of Team's headings.
pub fn people_column(tab: BrowserTab, heading: Str) -> List<Text> {
  column = (people_headings.find(heading) else panic("it's a heading")) + 1
  expect tab.has_text(css(".people th:nth-child({column})"), heading)
  tab.texts(css(".people td:nth-child({column})")).filter(text => text != "")
}
