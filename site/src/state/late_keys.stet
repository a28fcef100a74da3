// The clock may cut an answer off, and Continue then takes the focus in the middle of a word. The
// rest of that answer mustn't deal the next ticket and answer it. So after a timeout, Space doesn't
// continue, and Enter does only after a pause.
import ../rules/verdict { Verdict }

// Someone who has typed nothing for this long has seen that their time ran out.
const least_pause = 1s

// This is none unless the last ticket ran out of time.
var quiet_since: MonotonicTime? = none

// The pause is counted from the timeout too, since an Enter may be only just too late.
pub fn note_verdict(verdict: Verdict) {
  @quiet_since = if verdict == :too_slow { Clock.monotonic() } else { none }
}

// Keeps a key from pressing Continue, if it may have been meant for the ticket.
pub fn hold_back(key: KeyEvent) {
  since = @quiet_since else return
  may_be_typing = Clock.monotonic() - since < least_pause
  if key.key == " " or (key.key == "Enter" and may_be_typing) { key.prevent_default() }
  if is_character(key) { @quiet_since = Clock.monotonic() }
}

// Windows reports AltGr, which types characters, as Ctrl and Alt together.
fn is_character(key: KeyEvent) -> Bool {
  key.key.char_count() == 1 and not key.meta and (key.alt or not key.ctrl)
}
