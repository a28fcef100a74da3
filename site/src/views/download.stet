// Downloads someone's progress as a file. A Guest has to say who they are first.
import icons { Icon }
import widgets/dialog
import ../rules/learner { Learner, longest_name }
import ../rules/names { Name }
import ../rules/roster { Refusal }
import ../state/people
import ../state/progress_files

pub view DownloadButton(learner: Learner) {
  var is_asking = false

  fn download() {
    if learner.is_guest() { @is_asking = true } else { progress_files.download(learner) }
  }

  <button class="ghost" on.click={download()}>
    <Icon name={icons.download}/>"Download my progress"
  </button>
  if @is_asking {
    <AskForName guest_id={learner.id()} on.close={@is_asking = false}/>
  }
}

view AskForName(guest_id: Text, on.close) {
  var name = ""
  var refusal: Refusal? = none

  fn download() {
    named = people.name_guest(guest_id, Name(@name)) catch refused {
      @refusal = refused
      return
    }

    progress_files.download(named)
    on.close()
  }

  <dialog.Dialog aria-labelledby="whose" on.close={on.close()}>
    <form on.submit={download()}>
      <h2 id="whose">"Whose progress is this?"</h2>
      <p class="muted">
        "Your manager will see this name. You'll carry on under it, with all that you've done so far."
      </p>
      <label>
        "Your full name"
        <input
          value={edit @name}
          maxlength={longest_name}
          autocomplete="name"
          autofocus
          aria-invalid={@refusal is not none}
          on.input={@refusal = none}
        />
      </label>
      if @refusal is some(refusal) { <p class="danger" role="alert">{refusal.reason}</p> }
      <footer>
        <button type="button" on.click={on.close()}>"Cancel"</button>
        <button class="primary">"Download"</button>
      </footer>
    </form>
  </dialog.Dialog>
}
