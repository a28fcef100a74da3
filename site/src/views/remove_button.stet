// Removes someone from this browser, after asking.
import icons { Icon }
import widgets/dialog
import ../state/saved_roster

pub view RemoveButton(id: Text, name: Text, company: Text) {
  <button class="ghost icon" aria-label="Remove {name} of {company}" on.click={ask(id, name)}>
    <Icon name={icons.user_x}/>
  </button>
}

// This is outside the view, since a row may be drawn afresh while the question is open.
action ask(learner_id: Text, name: Text) {
  skip if running

  is_sure = await dialog.confirm(
    "Remove {name}?",
    detail: "All of their progress in this browser is erased.",
    accept: "Remove",
    is_destructive: true,
  )
  if is_sure { saved_roster.remove(learner_id) }
}
