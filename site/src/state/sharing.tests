import test_tabs { BrowserTab, css, open_tab }
import ../views/helpers { open_with, text_of }

with test_tabs

fn link_to(table: Str) -> Text { "/#{links.to_fragment(table)}" }

test "a link that's copied brings the table to another browser" {
  manager = open_with(["Ash,Café,Chat", "Elm,Post,Wiki"])
  manager.click("Table")
  manager.click("Copy a link for the team")
  link = manager.copied() else panic("the link was copied")

  phone = open_tab("/#{link.cut('#').1 else ""}", browser: "phone")
  expect text_of(phone, ".company strong") == "Ash / Elm" and phone.is_visible("Café")
  expect phone.address() == "/"
}

test "there's no link while the table has edits that it would leave out" {
  tab = open_tab("/?show=table")
  tab.type(css("textarea"), "Ash,Mail,Chat")
  expect tab.is_disabled("Copy a link for the team")
  tab.click("Use this table")
  expect not tab.is_disabled("Copy a link for the team")
}

test "a link replaces someone's own table only if they agree" {
  tab = open_with(["Ash,Mail,Chat"])
  tab.visit(link_to("Elm,Post,Wiki"))
  tab.click("Keep mine")
  expect text_of(tab, ".company strong") == "Ash"
  tab.visit(link_to("Elm,Post,Wiki"))
  tab.click("Use the link's table")
  expect text_of(tab, ".company strong") == "Elm"
}

test "a link that's been cut short changes nothing" {
  link = link_to("Ash,Mail,Chat\nAsh,Mail,Post")
  tab = open_tab(link[..link.size - 4])
  expect tab.is_visible("That link is cut short or damaged, so its table wasn't loaded.")
  expect text_of(tab, ".company strong") == "Larkspur / Tidewater"
}
