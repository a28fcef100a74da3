// The table that's being drilled. It's kept as the text that was pasted.
import storage
import ../rules/audit { audit }
import ../rules/paste

pub const sample: Str = embed "../sample.txt"

live saved = storage.slot("table", Text(sample))

pub live text = @saved.value
pub live is_sample = @text == sample
pub live audited = audit(paste.read(@text).rows)
pub live companies = @audited.companies()
