// The table that's being drilled. It's kept as the text that was pasted.
import storage
import widgets/toasts
import ../rules/audit { audit }
import ../rules/paste

pub const sample: Str = embed "../sample.txt"

live saved = storage.slot("table", Text(sample))

pub live text = @saved.value
pub live is_sample = @text == sample
pub live audited = audit(paste.read(@text))
pub live companies = @audited.companies()

// The table that this replaces may be the only copy, so it can be had back.
pub action replace(table: Text) {
  overlap if running

  earlier = copy @text
  @saved.set(table)
  if await toasts.show_with_button("The drill now uses this table.", "Undo", kind: :success)
      and @text == table {
    @saved.set(earlier)
  }
}
