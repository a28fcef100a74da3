// Copies a link that holds the table, and takes the table from a link that's opened.
import browser
import router
import widgets/toasts
import ../rules/links
import ../rules/plan { Plan }
import ../rules/report { Report }
import ./changeover

// A link's table waits here until someone agrees to give up their own for it.
pub var offered: Plan? = none

pub action copy_link() {
  skip if running

  link = "{window.origin}{window.location.pathname}#{links.to_fragment(changeover.plan)}"
  if await Clipboard.write(link) {
    toasts.show(
      "The link is copied. It holds the whole table, and nobody's results.",
      kind: :success,
    )
  } else {
    toasts.show("This browser wouldn't copy the link.", kind: :error)
  }
}

task follow_links {
  restart on router.fragment()

  if router.fragment().starts_with(links.prefix) {
    open_link(router.fragment())

    // The fragment is dropped, so that a reload doesn't bring an outdated table back.
    router.replace("./")
  }
}

fn open_link(fragment: Str) {
  plan = links.from_fragment(fragment) else return report_damage()
  if not Report(plan.table).is_usable() { return report_damage() }
  if plan == changeover.plan { return }

  // The sample is nobody's own, until it's given a date.
  has_nothing_to_lose = changeover.is_sample and changeover.cutover is none
  if has_nothing_to_lose { changeover.replace(plan) } else { @offered = plan }
}

pub fn answer_offer(is_accepted: Bool) {
  if @offered.take() is some(plan) and is_accepted { changeover.replace(plan) }
}

fn report_damage() {
  toasts.show(
    "That link is cut short or damaged, so its table wasn't loaded.",
    kind: :error,
    duration: 0s,
  )
}
