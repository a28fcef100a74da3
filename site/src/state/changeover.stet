// The table that's being drilled, and its cutover date. The table is kept as the text that was
// pasted.
import json { Json }
import locale
import storage
import time { Date, TimeOfDay }
import widgets/toasts
import ../rules/audit { audit }
import ../rules/paste
import ../rules/plan { Plan }

pub const sample: Str = embed "../sample.txt"

// Clearing the date is an edit too.
data DateEdit { cutover: Date? }
DateEdit is Json

live saved = storage.slot("table", Text(sample))
live saved_date = storage.slot<Date?>("cutover", none)

// Edits that aren't in use yet outlast a reload, and a visit to another screen. The two are kept
// apart, so that an edit to one doesn't hold on to an outdated copy of the other.
live unsaved = storage.slot<Text?>("draft", none, area: :session)
live unsaved_date = storage.slot<DateEdit?>("cutover draft", none, area: :session)

pub live text = @saved.value
pub live cutover = @saved_date.value
pub live plan = Plan { table: @text, cutover: @cutover }
pub live has_edits = @unsaved.value is not none or @unsaved_date.value is not none

pub live edited = Plan {
  table: @unsaved.value else @text,
  cutover: if @unsaved_date.value is some(edit_made) { edit_made.cutover } else { @cutover },
}

pub live cutover_at: Moment? = @cutover.map(start_of)
pub live is_sample = @text == sample
pub live audited = audit(paste.read(@text))
pub live offered_companies = @audited.offered_companies()
pub live companies_in_table = @audited.companies_in_table()

fn start_of(date: Date) -> Moment {
  locale.moment_at(date, TimeOfDay.from_ms_since_midnight(0))
    else panic("the browser knows its own zone")
}

pub fn keep_edits(draft: Plan) {
  @unsaved.set(if draft.table == @text { none } else { draft.table })
  @unsaved_date.set(
    if draft.cutover == @cutover { none } else { DateEdit { cutover: draft.cutover } }
  )
}

fn save(next: Plan) {
  @saved.set(next.table)
  @saved_date.set(next.cutover)
}

// The table that this replaces may be the only copy, so it can be had back. So may one that was
// typed here, which then goes back to being edits.
pub action replace(next: Plan, was_typed: Bool = false) {
  overlap if running

  earlier = copy @plan
  save(next)
  if was_typed { keep_edits(next) }
  if await toasts.show_with_button("The drill now uses this table.", "Undo", kind: :success)
      and @plan == next {
    save(earlier)
    if was_typed and not @has_edits { keep_edits(next) }
  }
}
