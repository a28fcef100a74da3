// The cutover date, and how someone stands for it.
import icons { Icon }
import locale
import time
import ../rules/readiness { Readiness, Status }
import ../state/changeover

pub view CutoverDate(now: Moment) {
  date = changeover.cutover else return
  today = locale.local_date(now) else panic("the browser knows its own zone")

  <p class="cutover">
    <Icon name={icons.calendar_clock}/>
    <span>
      "Cutover: " <b>{locale.date(date, :long)}</b>
      " · {describe_days(time.days_between(today, date))}"
    </span>
  </p>
}

fn describe_days(left: Int) -> Text {
  if left == 0 { return "today" }
  "{left.abs().with_noun("day", "days")} {if left > 0 { "left" } else { "ago" }}"
}

pub view StatusBadge(status: Status) {
  <span class="badge {tone_of(status)}">{status.label}</span>
}

table tone_of(status: Status) -> Literal {
  :behind      => "danger"
  :stalled     => "warning"
  :not_started => ""
  :on_course   => "hue-1"
  :ready       => "success"
}

pub view OwnReadiness(readiness: Readiness, routes: Int, now: Moment) {
  <section class="readiness" aria-label="Readiness">
    <CutoverDate now={now}/>
    <dl>
      <div><dt>"Status"</dt><dd><StatusBadge status={readiness.status}/></dd></div>
      <div><dt>"Clock-tested"</dt><dd>"{readiness.clock_tested} of {routes}"</dd></div>
      if readiness.forecast is some(ready_at) {
        <div><dt>"Forecast"</dt><dd>{locale.date_time(ready_at)}</dd></div>
      }
    </dl>
    if readiness.forecast is not none {
      <small class="muted">
        "You're ready once every name is settled, and has been right against a clock. "
        "The forecast assumes that you get each ticket right the moment it's due."
      </small>
    }
  </section>
}
