// The technicians, and which of them is at this tab.
import json
import storage
import widgets/dialog
import ../rules/learner { Learner }
import ../rules/names { Name }
import ../rules/roster { Roster }
import ../rules/shift { Outcome }
import ../rules/team_list { Expected }
import ./changeover

const roster_key = "roster"

live roster = storage.slot(roster_key, Roster {}, from_text: Roster.read)

// A help desk's computers are often shared, so each visit begins by asking who's there.
live chosen_id = storage.slot("learner", "", area: :session)

pub live everyone = @roster.value.of_companies(changeover.companies)
pub live current: Learner? = @everyone.first_where(learner => learner.id() == @chosen_id.value)

// Someone whose company has nothing to drill has no desk, but their manager still has to see them.
pub live on_team = @roster.value.of_companies(changeover.named_companies)
pub live not_counted = @roster.value.not_counted(changeover.named_companies)

pub fn join(typed_name: Str, company: Name) {
  typed = Name(typed_name)
  name = if typed.key == "" { Name("Guest") } else { typed }
  @chosen_id.set(@roster.change(roster => roster.join(name, company)))
}

// The Guest stays at their desk, under the new name.
pub fn name_guest(guest_id: Str, name: Name) -> Learner {
  named = @roster.change(roster => roster.name_guest(guest_id, name))
  choose(named)
  named
}

pub fn choose(learner: Learner) { @chosen_id.set(learner.id()) }

pub fn leave() { @chosen_id.set("") }

pub fn record(learner_id: Str, outcome: Outcome, now: Moment) {
  @roster.change(roster => roster.record(learner_id, outcome, now))
}

pub fn set_extra_time(learner_id: Str, has_extra_time: Bool) {
  @roster.change(roster => {
    if edit roster.learners.get(learner_id) is some(learner) {
      learner.has_extra_time = has_extra_time
    }
  })
}

// Returns false, and changes nothing, if there's no room to save it.
pub fn take_in(learner: Learner) -> Bool {
  claim if result { Storage.set(key: roster_key) returned true }

  var next = as_saved() else return false
  next.take_in(learner)
  save_if_room(next)
}

// Returns how many weren't here yet, or none if there's no room to save them.
pub fn add_expected(listed: [Expected]) -> Int? {
  var next = try as_saved()
  added = next.add_expected(listed)
  if added == 0 or save_if_room(next) { added } else { none }
}

// A slot that holds changes which it couldn't save misses what other tabs save. So it has to try
// those again first.
fn as_saved() -> Roster? {
  if @roster.has_failed {
    @roster.change(_ => {})
  }

  @roster.read_again()
  if @roster.has_failed { none } else { @roster.value }
}

// This goes round the slot, which would go on showing a roster that it had failed to save. Text
// that can't be read is set aside, as the slot would do.
fn save_if_room(next: Roster) -> Bool {
  if @roster.is_unreadable {
    _ = Storage.set(:local, "{roster_key}.unread", Storage.get(:local, roster_key))
  }

  is_saved = Storage.set(:local, roster_key, json.encode(next))
  @roster.read_again()
  is_saved
}

pub action ask_to_remove(learner_id: Text, name: Text) {
  skip if running

  is_sure = await dialog.confirm(
    "Remove {name}?",
    detail: "All of their progress in this browser is erased.",
    accept: "Remove",
    is_destructive: true,
  )
  if is_sure {
    @roster.change(roster => roster.learners.retain((id, _) => id != learner_id))
  }
}
