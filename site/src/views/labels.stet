// Old names are on masking tape and new ones on embossed labels, everywhere but in a question.
import icons { Icon }
import ../rules/names { Name }
import ../rules/rows { Row }

pub view OldName(name: Name) { <span class="tape">{name.text}</span> }

pub view NewName(name: Name) { <span class="embossed">{name.text}</span> }

pub view Route(route: Row) {
  <span class="route">
    <OldName name={route.old_name}/>
    <Icon name={icons.arrow_right}/>
    <span class="sr-only">" to "</span>
    <NewName name={route.new_name}/>
    if route.condition is not :always { <small>" {route.condition.text()}"</small> }
  </span>
}
