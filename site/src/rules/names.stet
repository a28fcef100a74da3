// Names as people type them, and the conditions that a table puts on them.
import json { Json }
import unicode

// A company, a system, a queue or a phrase. It's shown by its text and compared by its key, so
// that "Service  desk" and "service desk" are one name.
pub data Name { text: Text, key: Text }
pub Name is Json

pub fn Name.new(typed: Str) -> Name {
  text = unicode.words(typed).join(" ")
  Name { text, key: unicode.name_key(text) }
}

pub fn Name.same_as(self, other: Name) -> Bool { @key == other.key }

// Keeps the first spelling of each name.
pub fn without_repeats(names: [Name]) -> List<Name> {
  var seen = Set<Text>(), kept = List<Name>()
  for name in names {
    if seen.has(name.key) { continue }
    seen.add(name.key)
    kept.push(name)
  }

  kept
}

// When a row applies. `:otherwise` takes whatever the name's other rows leave.
pub type Condition = always | otherwise | only_if(Name)

const always_words: List<Text> = ["", "-", "–", "—", "n/a", "always", "all", "any"]

const otherwise_words: List<Text> = [
  "otherwise", "else", "other", "default", "anything else", "everything else", "all others",
]

const lead_ins: List<Text> = ["only if ", "only when ", "if ", "when "]

pub fn Condition.read(cell: Str) -> Condition {
  phrase = Name(cell.trim().strip_suffix(".") else cell)
  if always_words.has(phrase.key) { return :always }
  if otherwise_words.has(phrase.key) { return :otherwise }
  lead_in = lead_ins.first_where(words => phrase.text.lower_ascii().starts_with(words))
    else return :only_if(phrase)
  :only_if(Name(phrase.text[lead_in.size..]))
}

pub fn Condition.same_as(self, other: Condition) -> Bool {
  match (self, other) {
    (:always, :always) | (:otherwise, :otherwise) => true
    (:only_if(mine), :only_if(theirs)) => mine.same_as(theirs)
    else => false
  }
}

pub fn Condition.phrase(self) -> Name? {
  if self is :only_if(phrase) { phrase } else { none }
}

// Whether a ticket that meets this condition might meet a narrower one too, as "a laptop" might be
// "a laptop on loan". A phrase that adds a "not" is no narrower: it's the opposite.
pub fn Condition.could_include(self, narrower: Name) -> Bool {
  :only_if(phrase) = self else return self is :otherwise
  (mine, theirs) = (words_of(phrase), words_of(narrower))
  mine.all(word => theirs.has(word))
    and mine.any(is_denial) == theirs.any(is_denial)
    and not theirs.all(word => mine.has(word))
}

fn words_of(phrase: Name) -> List<Text> {
  phrase.key.replace(",", " ").words().list().map(word => Text(word))
}

fn is_denial(word: Text) -> Bool {
  word is "no" | "not" | "without" or word.ends_with("n't") or word.ends_with("n’t")
}

pub fn Condition.text(self) -> Text {
  match self {
    :always => ""
    :otherwise => "otherwise"
    :only_if(phrase) => "if {phrase.text}"
  }
}

test "a name ignores case and spacing, and keeps its spelling" {
  expect Name(" Service\u{a0} Desk ").text == "Service Desk"
  expect Name("ÉQUIPE  Réseau").same_as(Name("équipe réseau"))
  expect not Name("Service Desk").same_as(Name("ServiceDesk"))
}

test "a condition is the same however it's led into" {
  expect Condition.read("If it's a Mac.").same_as(Condition.read("it's a mac"))
  expect Condition.read("only when VIP").text() == "if VIP"
  expect Condition.read("iffy cable").text() == "if iffy cable"
  expect Condition.read(" N/A ") == :always
  expect Condition.read("Anything else.") == :otherwise
}
