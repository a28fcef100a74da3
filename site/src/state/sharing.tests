import test_tabs { BrowserTab, css, open_tab }
import ../views/helpers { copy_link, link_to, open_with, set_cutover, text_of }

with test_tabs

test "a link that's copied brings the table to another browser" {
  manager = open_with(["Ash,Café,Chat", "Elm,Post,Wiki"])
  manager.click("Table")
  manager.click("Copy a link for the team")
  link = manager.copied() else panic("the link was copied")

  phone = open_tab("/#{link.cut('#').1 else ""}", browser: "phone")
  expect text_of(phone, ".company strong") == "Ash / Elm" and phone.is_visible("Café")
  expect phone.address() == "/"
}

test "there's no link while the table has edits that it would leave out" {
  tab = open_tab("/?show=table")
  tab.type(css("textarea"), "Ash,Mail,Chat")
  expect tab.is_disabled("Copy a link for the team")
  tab.click("Use this table")
  expect not tab.is_disabled("Copy a link for the team")
}

test "a link replaces someone's own table only if they agree" {
  tab = open_with(["Ash,Mail,Chat"])
  tab.visit(link_to("Elm,Post,Wiki"))
  tab.click("Keep mine")
  expect text_of(tab, ".company strong") == "Ash"
  tab.visit(link_to("Elm,Post,Wiki"))
  tab.click("Use the link's table")
  expect text_of(tab, ".company strong") == "Elm"
}

test "a link that's been cut short changes nothing" {
  link = link_to("Ash,Mail,Chat\nAsh,Mail,Post")
  tab = open_tab(link[..link.size - 4])
  expect tab.is_visible("That link is cut short or damaged, so its table wasn't loaded.")
  expect text_of(tab, ".company strong") == "Larkspur / Tidewater"
}

fn date_in(tab: BrowserTab) -> Text {
  tab.visit("/?show=table")
  tab.value("Cutover date")
}

test "a link that differs only in its date is offered, even if the table is the sample" {
  set_time_limit(2m)
  manager = open_tab("/")
  set_cutover(manager, "2027-03-11")
  first = copy_link(manager)
  set_cutover(manager, "2027-03-18")
  second = copy_link(manager)

  phone = open_tab(first, browser: "phone")
  expect date_in(phone) == "2027-03-11"
  phone.visit(first)
  expect not phone.is_visible("Keep mine")
  for (choice, date) in [("Keep mine", "2027-03-11"), ("Use the link's table", "2027-03-18")] {
    phone.visit(second)
    expect phone.is_visible("Its cutover date is March 18, 2027.")
    phone.click(choice)
    expect date_in(phone) == date
  }
}

test "a link from before there were dates has none, and its use can be undone" {
  set_time_limit(2m)
  tab = open_with(["Ash,Mail,Chat"])
  set_cutover(tab, "2027-03-11")
  for is_undone in [true, false] {
    tab.reload()
    tab.visit("/#table=13.QXNoLE1haWwsQ2hhdA")
    expect tab.is_visible("It has no cutover date, so yours would be cleared.")
    tab.click("Use the link's table")
    if is_undone { tab.click("Undo") }
    expect date_in(tab) == (if is_undone { "2027-03-11" } else { "" })
  }
}

test "a link with a date is refused wherever it's cut short" {
  set_time_limit(2m)
  manager = open_with(["Ash,Mail,Chat"])
  set_cutover(manager, "2027-03-11")
  link = copy_link(manager)
  for size in "/#table=".size..link.size by 3 {
    tab = open_tab(link[..size], browser: "phone")
    expect tab.is_visible("That link is cut short or damaged, so its table wasn't loaded.")
    expect tab.stored_keys(:local).is_empty()
    tab.close()
  }
}
