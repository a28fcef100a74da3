// The roster as this browser has saved it, and every change that's made to it.
//
// A change is saved in one of two ways, which differ when the browser is full:
// - What someone does at this page goes through the slot. If that can't be saved, it still shows,
//   with a notice, and is tried again with the next change. So a shift can go on.
// - A file or a team list is saved or else refused, since a manager mustn't be shown people who'd
//   be gone after a reload. The slot can't refuse a change, so these go round it.
import json
import storage
import ../rules/learner { Learner }
import ../rules/names { Name }
import ../rules/roster { Roster }
import ../rules/shift { Outcome }
import ../rules/team_list { Listed }

const roster_key = "roster"

live slot = storage.slot(roster_key, Roster {}, from_text: Roster.read)

pub live value = @slot.value

// These go through the slot.

// Returns the learner's id.
pub fn join(name: Name, company: Name) -> Text { @slot.change(it => it.join(name, company)) }

pub fn name_guest(guest_id: Str, name: Name) -> Learner {
  @slot.change(it => it.name_guest(guest_id, name))
}

pub fn record(learner_id: Str, outcome: Outcome, now: Moment) {
  @slot.change(it => it.record(learner_id, outcome, now))
}

pub fn set_extra_time(learner_id: Str, has_extra_time: Bool) {
  @slot.change(it => {
    if edit it.learners.get(learner_id) is some(learner) { learner.has_extra_time = has_extra_time }
  })
}

pub fn remove(learner_id: Str) {
  @slot.change(it => it.learners.retain((id, _) => id != learner_id))
}

// These go round it. If they fail with NoRoom, nothing has changed.

pub data NoRoom {}

pub fn take_in(learner: Learner) {
  claim if succeeds { Storage.set(key: roster_key) returned true }

  var next = newest()
  next.take_in(learner)
  save_or_refuse(next)
}

// Returns how many weren't here yet. If that's none of them, it needs no room.
pub fn add_listed(listed: [Listed]) -> Int {
  var next = newest()
  added = next.add_listed(listed)
  if added > 0 { save_or_refuse(next) }
  added
}

// A slot that holds changes which it couldn't save misses what other tabs save, and writing its
// value would erase that. So those changes have to be saved first.
fn newest() -> Roster {
  if @slot.has_failed { retry_failed_changes() }
  @slot.read_again()
  if @slot.has_failed { fail NoRoom {} }
  @slot.value
}

// A slot has no call for this, but it tries them again with any change.
fn retry_failed_changes() {
  @slot.change(_ => {})
}

fn save_or_refuse(next: Roster) {
  if @slot.is_unreadable { set_unreadable_text_aside() }
  is_saved = Storage.set(:local, roster_key, json.encode(next))
  @slot.read_again()
  if not is_saved { fail NoRoom {} }
}

// The slot does this under the same key, but only in a save of its own (`stet doc PAGES.saving`).
fn set_unreadable_text_aside() {
  _ = Storage.set(:local, "{roster_key}.unread", Storage.get(:local, roster_key))
}
