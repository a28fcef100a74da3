// The list of every name, old and new, from which a ticket's destination is picked.
import widgets/combobox
import ../rules/names { Name }
import ../rules/search
import ../rules/verdict { Answer }

const most_shown = 100

pub view Picker(directory: List<Name>, on.answer: Answer) {
  var typed = ""
  var has_used_arrows = false

  // A phone's keyboard would cover the ticket.
  var wants_focus = not Window.matches_media("(pointer: coarse)")

  live found = search.matches(directory, @typed)
  live options = @found[..min(@found.size, most_shown)].list()
  live list = combobox.choices(@options, mode: :always_open, on.pick: on.answer(:queue(value)))

  // The list's first name starts out active, but a stray Enter mustn't give it as an answer.
  live has_chosen = @has_used_arrows or not @typed.is_blank()

  fn press(key: KeyEvent) {
    if not @has_chosen and key.key == "Enter" { return }
    is_first_step = not @has_chosen and key.key == "ArrowDown"
    if key.key is "ArrowDown" | "ArrowUp" { @has_used_arrows = true }
    if not is_first_step { _ = @list.press(key) }
  }

  <div class="picker" class.untouched={not @has_chosen}>
    <label for="destination">"Where does it go now?"</label>
    <div class="field">
      <input
        id="destination"
        role="combobox"
        placeholder="Type a name, or pick one"
        autocomplete="off"
        spellcheck="false"
        autofocus={@wants_focus}
        aria-expanded="true"
        aria-autocomplete="list"
        aria-controls={@list.id}
        aria-activedescendant={if @has_chosen { @list.active_id } else { none }}
        value={edit @typed}
        on.input={@list.start_over()}
        on.keydown={press(event)}
      />
      <button on.click={on.answer(:dont_know)}>"I don't know"</button>
    </div>
    <combobox.Listbox
      list={@list}
      popup_label="Names"
      no_options="There's no such name, old or new."
    >
      view row(name) { {name.text} }
    </combobox.Listbox>
    if @found.size > most_shown {
      <small class="muted">"Type to find the other {@found.size - most_shown}."</small>
    }
  </div>
}
