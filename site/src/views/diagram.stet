// A family's old names on the left, wired to its new names on the right. Each column's rows are of
// one height, so the wires meet them however the text wraps.
import ../rules/families { Family }
import ../rules/names { Name }
import ./labels { NewName, OldName }

// `marked` is the line of a route to pick out from the rest.
pub view Diagram(family: Family, marked: Int? = none) {
  <div class="diagram" role="img" aria-label={in_words(family)}>
    <div class="before">
      for name in family.old_names() key name.key { <div><OldName name={name}/></div> }
    </div>
    <div class="wires">
      <svg viewBox="0 0 100 100" preserveAspectRatio="none">
        for wire in family.wires() {
          <path
            class.faint={marked is some(line) and line != wire.line}
            d="M 0 {wire.from} C 55 {wire.from} 45 {wire.to} 100 {wire.to}"
          />
        }
      </svg>
    </div>
    <div class="after">
      for name in family.new_names() key name.key { <Destination family={family} name={name}/> }
    </div>
  </div>
}

view Destination(family: Family, name: Name) {
  has_several_sources = family.old_names().size > 1

  <div>
    <NewName name={name}/>
    for route in family.routes if route.new_name.same_as(name) and route.condition is not :always {
      <small>
        if has_several_sources { "{route.old_name.text}, " } {route.condition.text()}
      </small>
    }
  </div>
}

fn in_words(family: Family) -> Text {
  family.routes
    .map(
      row => Text("{row.old_name.text} goes to {row.new_name.text} {row.condition.text()}".trim())
    )
    .join(". ")
}
