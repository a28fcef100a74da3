// Names the progress files that there was no room to save.
import ../state/progress_files

pub view RefusedFiles() {
  count = progress_files.refused.size

  <section class="no-room" role="alert">
    <h2>"{count.with_noun("file was", "files were")} refused"</h2>
    <p>
      "This browser had no room to save {if count == 1 { "it" } else { "them" }}, so nothing changed. Removing people makes room."
    </p>
    <ul>
      for i, refused in progress_files.refused key i {
        <li><b>{refused.file}</b>" ({refused.person})"</li>
      }
    </ul>
    <button on.click={progress_files.dismiss_refused()}>"Dismiss"</button>
  </section>
}
