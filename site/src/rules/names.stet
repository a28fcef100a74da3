// Names as people type them, and the conditions that a table puts on them.
import json { Json }
import unicode

// A company, a system, a queue or a phrase. It's shown by its text and compared by its key, so
// that "Service  desk" and "service desk" are one name.
pub data Name { text: Text, key: Text }
pub Name is Json

pub fn Name.new(typed: Str) -> Name {
  text = unicode.words(typed).join(" ")
  Name { text, key: as_it_reads(unicode.name_key(text)) }
}

// Word processors and phones swap in their own quotes and dashes, and web pages leave invisible
// characters in what's copied. None of that makes another name to someone who reads it.
pub fn as_it_reads(key: Str) -> Text {
  if key.is_ascii() and not key.has('`') { return key }
  var plain = ""
  for char in key.chars {
    match char {
      '‘' | '’' | '‚' | '‛' | 'ʼ' | '′' | '`' | '´' => plain.add("'")
      '“' | '”' | '„' | '\u{201f}' | '\u{2033}' => plain.add("\"")
      '‐' | '‑' | '‒' | '–' | '—' | '―' | '−' => plain.add("-")
      else => if not unicode.is_default_ignorable(char) { plain.push_char(char) }
    }
  }

  unicode.words(plain).join(" ")
}

// Ids join keys with tabs. `Name.new` turns any that were typed into spaces.
pub fn Name.has_no_tab(self) -> Bool { not @key.has('\t') }

pub fn Name.same_as(self, other: Name) -> Bool { @key == other.key }

const placeholders: List<Text> = ["tbd", "tbc", "n/a", "?"]

pub fn Name.is_placeholder(self) -> Bool { is_placeholder_key(@key) }

// A key has a hyphen for each kind of dash, and a dash may be typed as several.
pub fn is_placeholder_key(key: Str) -> Bool {
  placeholders.has(key) or (key != "" and key.bytes.all(byte => byte == '-'))
}

// Keeps the first spelling of each name.
pub fn without_repeats(names: [Name]) -> List<Name> {
  claim every name in names { result.any(kept => kept.key == name.key) }
  claim every kept in result { names.has(kept) }

  var seen = Set<Text>(), kept = List<Name>()
  for name in names {
    if seen.has(name.key) { continue }
    seen.add(name.key)
    kept.push(name)
  }

  kept
}

// When a row applies. `:otherwise` takes whatever the name's other rows leave.
pub type Condition = always | otherwise | only_if(Name)

const always_words: List<Text> = ["", "always", "all", "any"]

const otherwise_words: List<Text> = [
  "otherwise", "else", "other", "default", "anything else", "everything else", "all others",
  "all other cases", "in all other cases", "any other case",
]

const lead_ins: List<Text> = ["only if ", "only when ", "if ", "when "]

// Only the key decides, so that two cells which read alike give the same condition.
pub fn Condition.read(cell: Str) -> Condition {
  typed = Name(cell)
  key = without_period(typed.key)
  if always_words.has(key) { return :always }
  if otherwise_words.has(key) { return :otherwise }
  phrase = Name {
    text: without_opening(without_period(typed.text), lead_ins),
    key: without_opening(key, lead_ins),
  }

  if phrase.is_placeholder() { :always } else { :only_if(phrase) }
}

fn without_period(phrase: Str) -> Text { (phrase.strip_suffix(".") else phrase).trim() }

pub fn without_opening(phrase: Str, openings: [Text]) -> Text {
  opening = openings.first_where(words => phrase.lower_ascii().starts_with(words)) else ""
  phrase[opening.size..]
}

pub fn Condition.same_as(self, other: Condition) -> Bool {
  claim result
    == if self is :only_if(mine) and other is :only_if(theirs) {
      mine.key == theirs.key
    } else {
      self == other
    }

  match (self, other) {
    (:always, :always) | (:otherwise, :otherwise) => true
    (:only_if(mine), :only_if(theirs)) => mine.same_as(theirs)
    else => false
  }
}

pub fn Condition.phrase(self) -> Name? {
  if self is :only_if(phrase) { phrase } else { none }
}

pub fn Condition.text(self) -> Text {
  match self {
    :always => ""
    :otherwise => "otherwise"
    :only_if(phrase) => "if {phrase.text}"
  }
}

test "a name ignores case and spacing, and keeps its spelling" {
  expect Name(" Service\u{a0} Desk ").text == "Service Desk"
  expect Name("ÉQUIPE  Réseau").same_as(Name("équipe réseau"))
  expect not Name("Service Desk").same_as(Name("ServiceDesk"))
}

test "no name has a tab, wherever one was typed" (before: Text, after: Text) {
  expect Name("{before}\t{after}").has_no_tab()
}

test "a name ignores the kind of quote or dash, and what can't be seen" {
  for mark in "‘’‚‛ʼ′`´".chars { expect Name("Kim{mark}s").same_as(Name("Kim's")) }
  for mark in "“”„\u{201f}\u{2033}".chars { expect Name("13{mark} Mac").same_as(Name("13\" Mac")) }
  for mark in "‐‑‒–—―−".chars { expect Name("Wi{mark}Fi").same_as(Name("Wi-Fi")) }
  expect Name("\u{feff}Help\u{ad}desk \u{200b} 2").same_as(Name("Helpdesk 2"))
  expect Name("Kim’s").text == "Kim’s"
  for other in ["Kims", "Kim-s", "Kím's"] { expect not Name(other).same_as(Name("Kim's")) }
}

test "a condition is the same however it's led into" {
  expect Condition.read("If it's a Mac.").same_as(Condition.read("it's a mac"))
  expect Condition.read("\u{200b}If VIP.\u{200b}").same_as(Condition.read("VIP"))
  expect Condition.read("only when VIP").text() == "if VIP"
  expect Condition.read("iffy cable").text() == "if iffy cable"
  for blank in [" N/A ", "–", "—", "\u{200b}"] { expect Condition.read(blank) == :always }
  expect Condition.read("Anything else.") == :otherwise
}
