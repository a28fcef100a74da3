// Copies a link that holds the table, and takes the table from a link that's opened.
import browser
import router
import widgets/toasts
import ../rules/links
import ../rules/plan { Plan }
import ../rules/report { Report }
import ./changeover

// A link's table waits here until someone agrees to give up their own for it.
pub var offered: Text? = none

pub action copy_link() {
  skip if running

  link = "{window.origin}{window.location.pathname}#{links.to_fragment(changeover.text)}"
  if await Clipboard.write(link) {
    toasts.show(
      "The link is copied. It holds the whole table, and nobody's results.",
      kind: :success,
    )
  } else {
    toasts.show("This browser wouldn't copy the link.", kind: :error)
  }
}

task follow_links {
  restart on router.fragment()

  if router.fragment().starts_with(links.prefix) {
    open_link(router.fragment())

    // The fragment is dropped, so that a reload doesn't bring an outdated table back.
    router.replace("./")
  }
}

fn open_link(fragment: Str) {
  table = links.from_fragment(fragment) else return report_damage()
  if not Report(table).is_usable() { return report_damage() }
  if table == changeover.text { return }
  if changeover.is_sample { changeover.replace(Plan { table }) } else { @offered = table }
}

pub fn answer_offer(is_accepted: Bool) {
  if @offered.take() is some(table) and is_accepted { changeover.replace(Plan { table }) }
}

fn report_damage() {
  toasts.show(
    "That link is cut short or damaged, so its table wasn't loaded.",
    kind: :error,
    duration: 0s,
  )
}
