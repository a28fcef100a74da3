// Makes up a ticket for a route, with all that's needed to tell where it goes.
import random
import ./course { Course }
import ./names { Condition, Name, without_repeats }
import ./phrases { are_opposite, implies }
import ./rows { Row, Scrap }

// What tells the learner which of their old names a ticket is about. An example is the better
// test, since a habit has to come up by itself.
pub type Cue = example(Name) | old_name(Name)

pub data Ticket {
  route: Row,
  cue: Cue,
  detail: Name?,          // This is the condition that holds.
  ruled_out: List<Name>,  // These are the other branches' conditions, which don't.
  wording: Wording,
}

// The rest of a ticket says nothing of who, where or how urgent, as a split might depend on that.
pub data Wording { number: Int, sender: Text, lead_in: Text, remark: Text }

const senders: List<Text> = [
  "Priya Nair", "Tomás Reyes", "Hana Sato", "Marcus Bell", "Ingrid Holm", "Kwame Asante",
  "Lucy Tran", "Omar Haddad", "Nadia Petrov", "Sam Okafor", "Elena Rossi", "Dev Malhotra",
]

const lead_ins: List<Text> = ["Another one for", "Please pass this to", "I think this is one for"]

const remarks: List<Text> = [
  "Could someone take a look?",
  "Thanks in advance.",
  "I'm not sure who handles this now.",
  "Sorry if this is the wrong place to ask.",
  "Let me know if you need anything from me.",
]

pub fn make(course: Course, route: Row, seed: Int) -> Ticket {
  proved require course.routes.has(route)
  claim result.route == route and fits(course, result, route)

  claim if route.condition is :only_if(phrase) {
    result.detail == phrase
  } else {
    result.detail is none
  }

  // Nobody is marked wrong for an answer that the ticket allows: going only by what it shows, every
  // route that fits leads to the same place.
  claim every row in course.routes {
    if fits(course, result, row) { row.new_name.key == route.new_name.key }
  }

  // A ticket says that it isn't for any other branch that it could be taken for, even one that's
  // contradictory or unreadable.
  claim every row in course.written {
    if row.old_name.key == route.old_name.key and row.new_name.key != route.new_name.key {
      rules_out(result, row.condition)
    }
  }

  claim every scrap in course.scraps {
    is_of_split = scrap.old_name?.key == route.old_name.key
      or (scrap.old_name is none and route.condition is not :always)
    if is_of_split and scrap.new_name?.key != route.new_name.key {
      rules_out(result, scrap.condition)
    }
  }

  // It never denies its own detail, or anything that the detail implies.
  claim every phrase in result.ruled_out { phrase.key != result.detail?.key }
  claim if result.detail is some(detail) {
    every phrase in result.ruled_out { not implies(detail, phrase) }
  }

  var rng = random.new(seed)
  examples = route.examples.filter(example => is_telling(course, route, example))
  Ticket {
    route,
    cue: if examples.is_empty() {
      :old_name(route.old_name)
    } else {
      :example(examples[rng.below(examples.size)])
    },
    detail: route.condition.phrase(),
    ruled_out: conditions_to_rule_out(course, route),
    wording: make_wording(edit rng),
  }
}

// A ticket has to deny each condition, apart from its detail's opposite and what its detail
// implies.
spec fn rules_out(ticket: Ticket, condition: Condition) -> Bool {
  if condition is :only_if(phrase) {
    ticket.ruled_out.any(denied => denied.key == phrase.key)
      or (ticket.detail is some(detail)
        and (implies(detail, phrase) or are_opposite(detail, phrase)))
  }
}

// Whether someone who has the table could take the ticket to be one for this row.
spec fn fits(course: Course, ticket: Ticket, row: Row) -> Bool {
  is_about_it = match ticket.cue {
    :old_name(name) => name.key == row.old_name.key
    :example(example) => course.written.any(source => {
      source.old_name.key == row.old_name.key and source.examples.any(it => it.key == example.key)
    })
  }

  is_about_it and match row.condition {
    :always => true
    :otherwise => ticket.detail is none
    :only_if(phrase) => ticket.detail is some(detail) and detail.key == phrase.key
  }
}

// An example that's listed under two old names can't stand for either.
fn is_telling(course: Course, route: Row, example: Name) -> Bool {
  course.written.all(row => {
    row.old_name.same_as(route.old_name) or not row.examples.any(it => it.same_as(example))
  })
    and course.scraps.all(scrap => {
      scrap.old_name?.key == route.old_name.key or not scrap.examples.any(it => it.same_as(example))
    })
}

fn is_other_branch(row: Row, route: Row) -> Bool {
  row.old_name.same_as(route.old_name) and not row.new_name.same_as(route.new_name)
}

// A line that has lost its old name may belong to any split.
fn may_be_other_branch(scrap: Scrap, route: Row) -> Bool {
  if scrap.new_name is some(name) and name.same_as(route.new_name) { return false }
  old_name = scrap.old_name else return route.condition is not :always
  old_name.same_as(route.old_name)
}

// A contradictory or unreadable branch counts too. Its tickets aren't drilled, but they aren't this
// route's.
fn conditions_to_rule_out(course: Course, route: Row) -> List<Name> {
  written = course.written.filter(row => is_other_branch(row, route)).map(row => row.condition)
  unread = course.scraps.filter(it => may_be_other_branch(it, route)).map(it => it.condition)
  rivals = (written + unread).filter_map(condition => condition.phrase())
  own = route.condition.phrase() else return without_repeats(rivals)
  without_repeats(rivals.filter(rival => not implies(own, rival) and not are_opposite(own, rival)))
}

fn make_wording(edit rng: random.Rng) -> Wording {
  Wording {
    number: rng.between(1000, 9999),
    sender: senders[rng.below(senders.size)],
    lead_in: lead_ins[rng.below(lead_ins.size)],
    remark: remarks[rng.below(remarks.size)],
  }
}

pub fn Ticket.subject(self) -> Text {
  match @cue {
    :example(example) => example.text
    :old_name(name) => "{@wording.lead_in} {name.text}"
  }
}

// An old name may have another meaning by now, so the ticket says which one is meant.
pub fn Ticket.body(self, company: Name) -> Text {
  match @cue {
    :example(_) => @wording.remark
    :old_name(_) => "That's what we called it at {company.text}, anyway."
  }
}
