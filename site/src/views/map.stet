// What became of each of a company's names, to study before the drill.
import widgets/tabs
import ../rules/course { Course }
import ../rules/families { Family, families }
import ../rules/names { Name }
import ../state/changeover
import ../state/people
import ./diagram { Diagram }

pub view NameMap() {
  var chosen: Name? = people.current?.company
  live company: Name? = changeover.offered_companies.first_where(name => name.key == @chosen?.key)
    else changeover.offered_companies.first()

  <header>
    <hgroup>
      <h1>"What changed"</h1>
      <p>"Old names are on tape, and new ones on labels. The trickiest come first."</p>
    </hgroup>
    if @company is some(company) {
      <tabs.Tabs
        id="companies"
        aria-label="Former company"
        items={changeover.offered_companies}
        selected={company}
        on.select={@chosen = value}
      >
        view label(name) { "From {name.text}" }
      </tabs.Tabs>
    }
  </header>
  if @company is some(company) {
    <tabs.Panel id="companies"><Families course={Course(changeover.audited, company)}/></tabs.Panel>
  }
}

view Families(course: Course) {
  <div class="families">
    for family in families(course) key family.routes[0].line {
      <FamilyCard family={family} course={course}/>
    }
  </div>
}

view FamilyCard(family: Family, course: Course) {
  <article class="family">
    <div class="changes">
      for change in family.changes(course) {
        <span class="badge" class.warning={change is :new_meaning | :shared}>{change.label}</span>
      }
    </div>
    <Diagram family={family}/>
    for i, warning in family.warnings(course) key i { <p>{warning}</p> }
  </article>
}
