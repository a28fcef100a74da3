import test_tabs { BrowserTab, css, open_tab, role }
import ./helpers { join, route_to, set_cutover, start_shift, text_of }

with test_tabs

const field = css("textarea")

fn paste_table(tab: BrowserTab, lines: [Str]) {
  tab.click(css("nav a", text: "Table"))
  tab.type(field, lines.join("\n"))
}

test "the sample's contradiction is reported" {
  tab = open_tab("/")
  tab.click("Paste in your own table.")
  expect text_of(tab, ".findings h2") == "22 rows to drill, for Larkspur and Tidewater"
  expect text_of(tab, ".findings li button") == "Line 22 / Line 23"
  expect tab.texts(css("[class*=mark]"))
      .map(line => Text(line.cut('|').1?.cut('|').0.trim() else ""))
    == ["Phones", "Phones"]
  expect tab.is_disabled("Use this table")
}

test "a Jira table's overlaps and placeholders are reported, and never reach the drill" {
  set_time_limit(2m)
  tab = open_tab("/")
  paste_table(tab, [
    "||Company||Old name||New name||When||",
    "|Ash|PC|Macs|a Mac|",
    "|Ash|PC|Tablets|a Mac or an iPad|",
    "|Ash|PC|TBD|VIP|",
    "|Ash|PC|Desk|all other cases|",
  ])
  expect text_of(tab, ".findings h2") == "1 row to drill, for Ash"
  expect text_of(tab, ".findings li button") == "Line 2 / Line 3 / Line 4"
  expect tab.texts(css(".findings li span"))[1..] == [
    "Contradiction. PC goes to Tablets if a Mac or an iPad, but line 2 sends it to Macs if a Mac. "
      + "These overlap, so give each case to just one row.",
    "Unreadable. It has no new name. “TBD” is only a placeholder.",
  ]

  tab.click("Use this table")
  tab.click("Drill")
  join(tab, "Kim", "Ash")
  tab.click("Start a shift")
  expect text_of(tab, ".details li") == "Not the case: a Mac · a Mac or an iPad · VIP"
  expect text_of(tab, "[role=option]") == "Desk / PC"
}

test "a placeholder is never a company, a ticket's subject or its detail" {
  set_time_limit(2m)
  tab = open_tab("/")
  paste_table(tab, [
    "Company,Old,New,When,Examples",
    "Ash,Mail,Chat,N/A,TBD; My inbox is full",
    "Ash,Fax,Scan,--,N/A",
    "TBD,Post,Wiki",
  ])
  expect text_of(tab, ".findings h2") == "2 rows to drill, for Ash"
  expect text_of(tab, ".findings li button, .findings li span")
    == "Line 4 / Unreadable. It has no company. “TBD” is only a placeholder."

  for step in ["Use this table", "Drill"] { tab.click(step) }
  expect text_of(tab, ".company strong") == "Ash"
  join(tab, "Kim Lee", "Ash")
  tab.click("Start a shift")
  for _ in 0..2 {
    subject = text_of(tab, ".ticket h2")
    expect subject == "My inbox is full" or subject.ends_with(" Fax")
    expect tab.count(css(".details")) == 0
    route_to(tab, if subject.ends_with(" Fax") { "Scan" } else { "Chat" })
    tab.click("Continue")
  }

  expect text_of(tab, "h1") == "2 of 2 routed"
}

test "contradictory rows are reported, and never reach the drill" {
  set_time_limit(2m)
  tab = open_tab("/")
  paste_table(tab, [
    "Ash\tTel\tVoice",
    "Ash\tMail\tChat\tVIP\tA; B",
    "Ash\tFax",
    "Ash\ttel\tMobile",
  ])
  expect text_of(tab, ".kept-out") == "3 lines are kept out of the drill."
  expect tab.texts(css(".findings li span")) == [
    "Contradiction. Tel goes to Voice, but line 4 sends it to Mobile. If it was split, give each row a condition.",
    "Unreadable. It has no new name.",
    "Contradiction. tel goes to Mobile, but line 1 sends it to Voice. If it was split, give each row a condition.",
  ]
  expect text_of(tab, "tbody td") == "2 / Ash / Mail / Chat / if VIP / 2"
  tab.click("Line 3")
  expect tab.is_focused(field)

  tab.click("Use this table")
  tab.click("Drill")
  join(tab, "Kim", "Ash")
  tab.click("Start a shift")
  expect text_of(tab, "[role=option]") == "Chat / Mail"
  route_to(tab, "Chat")
  tab.click("Continue")
  expect text_of(tab, "h1") == "1 of 1 routed"
}

test "the manager is told of a column that's left out, and of a line that may be misread" {
  set_time_limit(2m)
  tab = open_tab("/")
  paste_table(tab, [
    "Company,Old system,Old queue,New,When,Examples,Criteria",
    "Ash,Remedy,Tel,Voice,,,VIP",
    "Ash,PC,,North,in Leeds, York",
    "Ash,Mail,,Chat,,\"Help",
    "Ash,Mail,,Post,,Broken 27\"",
  ])
  expect tab.texts(css(".findings li span")) == [
    "Check this. The column “Old queue” is left out, since “Old system” is read in its place.",
    "Check this. The column “Criteria” is left out. If it's needed, give it one of the usual headings.",
    "Check this. A cell may have been cut in two. If so, put quotes round it.",
    "Check this. A quote runs on into the lines below, so they aren't read as rows of their own.",
  ]
  expect text_of(tab, ".findings li button") == "Line 1 / Line 1 / Line 3 / Line 4"
  expect text_of(tab, ".findings h2") == "3 rows to drill, for Ash"
}

test "a table with no headings keeps its order and its conditions above one that has them" {
  set_time_limit(2m)
  tab = open_tab("/")
  paste_table(tab, [
    "Ash,Mail,Chat",
    "Ash,PC,Macs,a Mac",
    "Ash,PC,Desk,otherwise",
    "",
    "Company,New,Old,Examples",
    "Elm,Wiki,Post,It's down",
  ])
  expect text_of(tab, ".findings h2") == "4 rows to drill, for Ash and Elm"
  expect tab.count(css(".findings li")) == 0
  expect tab.texts(css("tbody td:not(:empty)")).filter(cell => cell != "") == [
    "1", "Ash", "Mail", "Chat", "0",
    "2", "Ash", "PC", "Macs", "if a Mac", "0",
    "3", "Ash", "PC", "Desk", "otherwise", "0",
    "6", "Elm", "Post", "Wiki", "1",
  ]
}

test "a table with nothing to drill can't be used" {
  tab = open_tab("/")
  for text in ["", "hello", "Both,Mail,Chat", "Ash,A,B\nAsh,A,C", "Ash,\"A,B"] {
    paste_table(tab, [text])
    expect tab.is_visible("Nothing to drill yet") and tab.is_disabled("Use this table")
  }
}

test "edits are kept through a reload, but aren't drilled until they're put to use" {
  tab = open_tab("/")
  paste_table(tab, ["Ash,Mail,Chat"])
  tab.click("Drill")
  expect tab.is_visible("I worked at Larkspur")
  tab.visit("/?show=table")
  expect tab.value(field) == "Ash,Mail,Chat" and tab.is_visible("Not in use yet")
  tab.click("Discard edits")
  tab.reload()
  expect tab.is_visible("The sample is in use")
}

test "a table that's replaced can be had back" {
  tab = start_shift(["Ash,Mail,Chat"])
  paste_table(tab, ["Elm,Post,Wiki"])
  tab.click("Use this table")
  expect tab.is_visible("In use")
  tab.click("Undo")
  tab.click("Discard edits")
  expect tab.value(field) == "Ash,Mail,Chat" and tab.is_visible("In use")
}

test "a table whose use is undone goes back to being edits" {
  set_time_limit(2m)
  tab = open_tab("/")
  paste_table(tab, ["Elm,Post,Wiki"])
  tab.click("Use this table")
  tab.click("Undo")
  expect tab.value(field) == "Elm,Post,Wiki" and tab.is_visible("Not in use yet")
}

test "the sample replaces edits only after a yes" {
  set_time_limit(2m)
  tab = open_tab("/")
  paste_table(tab, ["Elm,Post,Wiki"])
  tab.click("Load the sample")
  expect tab.value(field) == "Elm,Post,Wiki"
  tab.click("Replace them")
  expect tab.is_visible("The sample is in use")
}

// The buttons are read from the page, so that one which is added later is tried too.
test "no control loses edits unasked, apart from the one that says it does" {
  set_time_limit(2m)
  typed = "Elm,Post,Wiki"
  tab = open_tab("/")
  paste_table(tab, [typed])
  labels = tab.texts(css("main section:has(textarea) button"))
  expect labels.has("Clear") and labels.has("Open a file")
  for label in labels.filter(label => label != "Discard edits") {
    if label == "Open a file" {
      tab.add_file("names.csv", "text/csv", "Ash,A,B".bytes)
      tab.type(css("input[type=file]"), "names.csv")
    } else {
      tab.click(label)
    }

    for way_back in ["Cancel", "Undo"] {
      if tab.is_visible(way_back) { tab.click(way_back) }
    }

    tab.reload()
    expect (label, tab.value(field)) == (label, typed)
  }
}

test "progress outlasts an edit, except on a row whose destination changes" {
  tab = start_shift(["Ash,Mail,Chat", "Ash,PC,Desk"])
  for _ in 0..2 {
    route_to(tab, if text_of(tab, ".ticket h2").ends_with("PC") { "PC" } else { "Mail" })
    tab.click("Continue")
  }

  paste_table(tab, ["Ash,PC,Bench", "Both,mail,chat"])
  tab.click("Use this table")
  tab.click("Drill")
  expect text_of(tab, ".habits .tape") == "mail" and text_of(tab, ".inbox p") == "1 new"
}

test "a file can be opened, and a third company is queried" {
  tab = open_tab("/?show=table")
  tab.add_file("names.csv", "text/csv", "Ash,A,B\r\nElm,A,B\r\nElmm,C,D\r\n".bytes)
  tab.type(css("input[type=file]"), "names.csv")
  expect tab.is_visible("That's 3 companies. Is one of them misspelled?")
}

test "a date is an edit until it's put to use, and can then be changed or cleared" {
  set_time_limit(2m)
  tab = open_tab("/?show=table")
  tab.type("Cutover date", "2027-03-11")
  tab.reload()
  expect tab.value("Cutover date") == "2027-03-11" and tab.is_visible("Not in use yet")
  expect tab.is_disabled("Copy a link for the team")
  tab.click("Discard edits")
  expect tab.value("Cutover date") == "" and tab.is_visible("The sample is in use")

  for date in ["2027-03-11", "2027-03-18"] {
    set_cutover(tab, date)
    expect open_tab("/?show=table").value("Cutover date") == date
    expect not tab.is_disabled("Copy a link for the team")
  }

  tab.click("Clear the date")
  tab.reload()
  expect tab.value("Cutover date") == "" and tab.is_visible("Not in use yet")
  tab.click("Use this table")
  expect open_tab("/?show=table").value("Cutover date") == ""
}

test "a date is undone together with its table" {
  set_time_limit(2m)
  tab = open_tab("/")
  set_cutover(tab, "2027-03-11")
  tab.reload()
  paste_table(tab, ["Elm,Post,Wiki"])
  set_cutover(tab, "2027-03-18")
  tab.click("Undo")
  expect tab.value("Cutover date") == "2027-03-18" and tab.value(field) == "Elm,Post,Wiki"
  tab.click("Discard edits")
  expect tab.value("Cutover date") == "2027-03-11" and tab.is_visible("The sample is in use")
}

test "a date that's set in another tab changes no progress, and doesn't end a shift" {
  set_time_limit(2m)
  tab = start_shift(["Ash,Mail,Chat"])
  route_to(tab, "Mail")
  before = tab.stored(:local, "roster") else panic("an answer was saved")
  set_cutover(open_tab("/"), "2027-03-11")
  expect tab.stored(:local, "roster") == before and text_of(tab, ".stamp") == "Old habit"
}

test "edits to the table don't bring back a date that another tab has changed" {
  set_time_limit(2m)
  tab = open_tab("/")
  paste_table(tab, ["Elm,Post,Wiki"])
  set_cutover(open_tab("/"), "2027-03-11")
  expect tab.value("Cutover date") == "2027-03-11" and tab.value(field) == "Elm,Post,Wiki"
}
