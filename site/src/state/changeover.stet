// The table that's being drilled. It's kept as the text that was pasted.
import storage
import widgets/toasts
import ../rules/audit { audit }
import ../rules/paste

pub const sample: Str = embed "../sample.txt"

live saved = storage.slot("table", Text(sample))

// Edits that aren't in use yet outlast a reload, and a visit to another screen.
live unsaved = storage.slot<Text?>("draft", none, area: :session)

pub live text = @saved.value
pub live edits = @unsaved.value
pub live is_sample = @text == sample
pub live audited = audit(paste.read(@text))
pub live companies = @audited.companies()

pub fn keep_edits(draft: Str) {
  @unsaved.set(if draft == @text { none } else { draft })
}

// The table that this replaces may be the only copy, so it can be had back. So may one that was
// typed here, which then goes back to being edits.
pub action replace(table: Text, was_typed: Bool = false) {
  overlap if running

  earlier = copy @text
  if was_typed { @unsaved.set(none) }
  @saved.set(table)
  if await toasts.show_with_button("The drill now uses this table.", "Undo", kind: :success)
      and @text == table {
    if was_typed and @edits is none { @unsaved.set(table) }
    @saved.set(earlier)
  }
}
