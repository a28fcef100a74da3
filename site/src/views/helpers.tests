import json
import test_tabs { BrowserTab, css, open_blank_tab, wait }
import ../rules/helpers as rule_helpers
import ../rules/learner { Learner }
import ../rules/links
import ../rules/plan { Plan }
import ../rules/roster { Roster }

// What's so when a test opens the page. Whatever is left out stays as the browser has it.
pub data World {
  table: List<Text> = [],
  cutover: Text? = none,  // This is written as 2027-03-11.
  people: List<Learner> = [],
  zone: Text? = none,
  now: Moment? = none,
}

// There a test begins at 04:00 on 1 March, and a day's start isn't the same as in UTC.
pub const new_york = "America/New_York"

pub const one_name = World { table: ["Ash,Mail,Chat"], zone: new_york }

pub fn World.open(self, address: Str = "/", browser: Str = "tab") -> BrowserTab {
  tab = open_blank_tab(browser: browser)
  if @zone is some(zone) { tab.set_time_zone(zone) }
  if @now is some(now) { wait(now - Clock.now()) }
  if not @table.is_empty() { store_table(tab, @table.join("\n")) }
  if @cutover is some(date) { store_cutover(tab, date) }
  if not @people.is_empty() { store_people(tab, @people) }
  tab.visit(address)
  tab
}

pub fn World.open_team(self, browser: Str = "tab") -> BrowserTab {
  @open(address: "/?show=team", browser: browser)
}

// Kim Lee from Ash sits at her desk.
pub fn World.open_desk(self, browser: Str = "tab") -> BrowserTab {
  tab = @open(browser: browser)
  join(tab, "Kim Lee", "Ash")
  tab
}

// This is short for a world that has only a table.
pub fn open_with(lines: [Str]) -> BrowserTab {
  World { table: lines.map(line => Text(line)) }.open()
}

// An open page takes each of these three for another tab's save.
pub fn store_table(tab: BrowserTab, text: Str) { tab.store(:local, "table", json.encode(text)) }

pub fn store_cutover(tab: BrowserTab, date: Str?) {
  tab.store(:local, "cutover", date.map(it => json.encode(it)))
}

pub fn store_people(tab: BrowserTab, people: [Learner]) {
  var roster = Roster {}
  for learner in people { roster.take_in(learner) }
  tab.store(:local, "roster", json.encode(roster))
}

pub fn join(tab: BrowserTab, name: Str, company: Str) {
  tab.type("Your full name", name)
  tab.click("I worked at {company}")
}

// Opens the page with Kim from Ash looking at her first ticket.
pub fn start_shift(lines: [Str]) -> BrowserTab {
  tab = open_with(lines)
  join(tab, "Kim", "Ash")
  tab.click("Start a shift")
  tab
}

pub fn route_to(tab: BrowserTab, name: Str) {
  wait(1s)
  tab.click(css("[role=option]", text: name))
}

pub fn text_of(tab: BrowserTab, selector: Str) -> Text { tab.texts(css(selector)).join(" / ") }

// A Guest answers their one ticket, and asks for their file.
pub fn ask_as_guest(tab: BrowserTab, answer: Str) {
  tab.click("I worked at Ash")
  work_one(tab, "Start a shift", answer)
  tab.click("Download my progress")
}

pub fn give_name(tab: BrowserTab, name: Str) {
  tab.type("Your full name", name)
  tab.click("Download")
}

// The date is written as 2027-03-11. It leaves the tab under Table.
pub fn set_cutover(tab: BrowserTab, date: Str) {
  tab.click(css("nav a", text: "Table"))
  tab.type("Cutover date", date)
  tab.click("Use this table")
}

pub fn link_to(table: Str) -> Text { "/#{links.to_fragment(Plan { table })}" }

// Returns an address that another browser can open. The tab has to be under Table.
pub fn copy_link(tab: BrowserTab) -> Text {
  tab.click("Copy a link for the team")
  "/#{tab.copied()?.cut('#').1 else panic("a link was copied")}"
}

// A time in New York, before its clocks change on 14 March.
pub fn local(day: Int, clock: Str) -> Moment { rule_helpers.march(day, clock) + 5h }

// The tab waits on a screen that has no clock, so that days pass at once, and then comes back.
pub fn skip_to(tab: BrowserTab, moment: Moment) {
  tab.click("What changed")
  wait(moment - Clock.now())
  tab.back()
}

// Starts a shift or a rush, answers one ticket a second later or lets its time run out, and goes
// back to the desk.
pub fn work_one(tab: BrowserTab, start: Str, answer: Str?) {
  tab.click(start)
  if answer is some(name) { route_to(tab, name) } else { wait(17s) }
  leave_shift(tab)
}

pub fn leave_shift(tab: BrowserTab) {
  tab.click("End shift")
  tab.click("Back to my desk")
}

// The tab has to be at the desk of someone who has a name.
pub fn download_progress(tab: BrowserTab) -> List<u8> {
  tab.click("Download my progress")
  tab.downloads().last()?.body else panic("a file was downloaded")
}

pub fn add_progress(tab: BrowserTab, name: Str, bytes: [u8]) {
  tab.add_file(name, "application/json", bytes)
  tab.type(css("input[type=file]"), name)
}

pub fn paste_list(tab: BrowserTab, list: Str) {
  tab.click("Team")
  tab.type("Team list", list)
  tab.click("Add to the team")
}

pub const people_headings: List<Str> = [
  "Technician", "Formerly of", "Status", "Forecast", "Last answer", "Old habits", "Not learned yet",
  "Settled", "Clock-tested",
]

fn column_number(heading: Str) -> Int {
  (people_headings.find(heading) else panic("it's a heading")) + 1
}

// A selector for the cells under one of Team's headings, which a phone doesn't show.
pub fn cells_under(heading: Str) -> Text {
  ".people tr:has(.person) td:nth-child({column_number(heading)})"
}

// The cells that aren't blank, under one of Team's headings.
pub fn people_column(tab: BrowserTab, heading: Str) -> List<Text> {
  expect tab.has_text(css(".people th:nth-child({column_number(heading)})"), heading)
  tab.texts(css(cells_under(heading))).filter(text => text != "")
}

// The Technician column has each person's initials too.
pub fn people_names(tab: BrowserTab) -> List<Text> { tab.texts(css(".people td b")) }
