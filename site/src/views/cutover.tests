import clock { FakeClock }
import test_tabs { BrowserTab, css, wait }
import ./helpers {
  World, copy_link, join, local, new_york, one_name, open_with, set_cutover, skip_to, store_cutover,
  store_table, text_of, work_one,
}

with test_tabs

// The usual clock starts a fraction of a millisecond late, so no wait would end on the minute.
with Clock = FakeClock()

fn readiness_in(tab: BrowserTab) -> Text { text_of(tab, ".readiness dd") }

test "a name that's settled calmly needs a rush, and only a mistake undoes that" {
  set_time_limit(2m)
  tab = World { ..one_name, cutover: "2027-03-11" }.open_desk()
  skip_to(tab, local(1, "08:59:59"))
  expect readiness_in(tab) == "Not started / 0 of 1 / Mar 2, 2027, 8:59 AM"
  work_one(tab, "Start a shift", "Chat")
  expect readiness_in(tab) == "On course / 0 of 1 / Mar 2, 2027, 9:00 AM"
  skip_to(tab, local(1, "09:05"))
  work_one(tab, "Start a rush", "Chat")
  expect readiness_in(tab) == "On course / 0 of 1 / Mar 2, 2027, 9:00 AM"
  expect tab.count(css(".rush-next")) == 0

  skip_to(tab, local(2, "09:00"))
  for (start, answer) in [("Start a shift", some("Chat")), ("Start a rush", none)] {
    work_one(tab, start, answer)
    expect tab.attribute(css(".bar"), "aria-label") == "1 of 1 settled"
    expect readiness_in(tab) == "On course / 0 of 1 / Mar 2, 2027, 9:00 AM"
    expect text_of(tab, ".rush-next") == "A rush is next: 1 settled name needs its clock test."
  }

  tab.click("Double every clock")
  for answer in [some("Chat"), none] {
    work_one(tab, "Start a rush", answer)
    expect readiness_in(tab) == "Ready / 1 of 1" and tab.count(css(".rush-next")) == 0
  }

  work_one(tab, "Start a rush", "Mail")
  expect readiness_in(tab) == "Behind / 0 of 1 / Mar 11, 2027, 10:01 AM"
}

test "a rush isn't next while a ticket is waiting, but is during another name's gap" {
  set_time_limit(2m)
  tab = one_name.open_desk()
  work_one(tab, "Start a shift", "Chat")
  skip_to(tab, local(2, "09:00"))
  work_one(tab, "Start a shift", "Chat")
  store_table(tab, "Ash,Mail,Chat\nAsh,PC,Desk")
  expect tab.count(css(".rush-next")) == 0 and tab.count(css(".rush .primary")) == 0
  work_one(tab, "Start a shift", "PC")
  expect tab.count(css(".rush-next")) == 1 and tab.count(css(".rush .primary")) == 1
}

test "someone who stays away falls Behind as local midnight passes their forecast" {
  set_time_limit(2m)
  tab = World { ..one_name, cutover: "2027-03-11" }.open_desk()
  skip_to(tab, local(1, "08:59:59"))
  work_one(tab, "Start a shift", "Mail")
  expect readiness_in(tab) == "On course / 0 of 1 / Mar 10, 2027, 10:01 AM"
  skip_to(tab, local(1, "23:00"))
  expect readiness_in(tab) == "On course / 0 of 1 / Mar 11, 2027, 12:00 AM"
  wait(1m)
  expect readiness_in(tab) == "Behind / 0 of 1 / Mar 11, 2027, 12:01 AM"
}

test "a desk counts calendar days to cutover, in local time, and then those gone by" {
  set_time_limit(2m)
  tab = World { ..one_name, cutover: "2027-03-03" }.open_desk()
  skip_to(tab, local(1, "23:59:59"))
  expect text_of(tab, ".cutover") == "Cutover: March 3, 2027 · 2 days left"
  wait(1s)
  expect text_of(tab, ".cutover") == "Cutover: March 3, 2027 · 1 day left"
  for (day, words) in [(3, "today"), (4, "1 day ago"), (13, "10 days ago")] {
    skip_to(tab, local(day, "23:00"))
    expect text_of(tab, ".cutover") == "Cutover: March 3, 2027 · {words}"
  }

  store_cutover(tab, none)
  expect tab.count(css(".cutover")) == 0
}

test "the first and last dates that a link can hold are shown" {
  for (date, status) in [("0000-01-01", "Behind"), ("9999-12-31", "On course")] {
    tab = World { zone: new_york }.open(
      address: "/#table={date}.13.QXNoLE1haWwsQ2hhdA",
      browser: date,
    )
    join(tab, "Kim Lee", "Ash")
    work_one(tab, "Start a shift", "Chat")
    expect text_of(tab, ".readiness .badge") == status and tab.count(css(".cutover")) == 1
  }
}

test "a link brings its date to a desk, and a later one keeps all of the progress" {
  set_time_limit(2m)
  manager = open_with(["Ash,Mail,Chat"])
  set_cutover(manager, "2027-03-11")
  tab = World { zone: new_york }.open(address: copy_link(manager), browser: "Kim's")
  join(tab, "Kim Lee", "Ash")
  expect text_of(tab, ".cutover") == "Cutover: March 11, 2027 · 10 days left"
  work_one(tab, "Start a shift", "Mail")
  progress = tab.stored(:local, "roster") else panic("an answer was saved")

  set_cutover(manager, "2027-03-18")
  for (choice, shown) in [
    ("Keep mine", "March 11, 2027 · 10 days left"),
    ("Use the link's table", "March 18, 2027 · 17 days left"),
  ] {
    tab.visit(copy_link(manager))
    tab.click(choice)
    expect text_of(tab, ".cutover") == "Cutover: {shown}"
    expect tab.stored(:local, "roster") == progress and text_of(tab, ".tally") == "1 slip"
  }
}
