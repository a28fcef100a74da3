// With no server, progress gets to a manager, or to another computer, in a file.
import browser
import json
import widgets/toasts
import ../rules/learner { Learner }
import ../rules/refiling { refiled }
import ./changeover
import ./saved_roster { NoRoom }

pub data Refused { file: Text, person: Text }

// The files that there was no room to save. Many may be added at once, so a notice that goes by
// itself wouldn't do.
pub var refused = List<Refused>()

pub fn dismiss_refused() { @refused.clear() }

pub fn download(learner: Learner) {
  Files.download(
    File([json.encode(learner)], "{learner.name.text} from {learner.company.text}.json")
  )
}

pub action add(file: File) {
  queue if running

  text = await Files.read_text(file)
  saved = json.try_decode<Learner>(text else "")
    else return toasts.show("{Files.name(file)} isn't a progress file.", kind: :error)

  learner = refiled(saved)
  if learner.is_guest() {
    return toasts.show(
      "{Files.name(file)} is a Guest's file. Ask them to download it again with a name.",
      kind: :error,
    )
  }

  (name, company) = (learner.name.text, learner.company.text)
  if not learner.is_from(changeover.companies_in_table) {
    return toasts.show("{name} is from {company}, which isn't in this table.", kind: :error)
  }

  saved_roster.take_in(learner) catch NoRoom(_) {
    refusal = Refused { file: Files.name(file), person: "{name} from {company}" }
    if not @refused.has(refusal) { @refused.push(refusal) }
    return
  }

  say_added(learner)
}

pub fn say_added(learner: Learner) {
  toasts.show("{learner.name.text}'s progress is added.", kind: :success)
}
