// What the wording of two conditions shows about how they stand to each other.
import ./names { Name, without_opening }

const subjects: List<Text> = ["it's ", "it is "]
const articles: List<Text> = ["a ", "an ", "the "]

// These may stand beside an "or", as in "a Mac, or an iPad" and "a Mac (or an iPad)".
const marks_round_parts = ascii_set(",;() ")

// The key "it's a mac or an ipad" gives "mac" and "ipad".
pub fn alternatives(key: Str) -> List<Text> {
  parts_of(key).map(part => without_opening(part, articles))
}

// Each still has its article.
fn parts_of(key: Str) -> List<Text> {
  key.replace(" (or ", " or ")
    .split_text(" or ")
    .map(part => without_opening(part.trim_chars(marks_round_parts), subjects))
}

// Whether all of one condition's alternatives are among the other's.
pub fn overlap(a: [Text], b: [Text]) -> Bool { a.all(it => b.has(it)) or b.all(it => a.has(it)) }

// Whether a ticket that confirms `own` has said that `other` holds too, as "a laptop on loan" has
// said "a laptop".
pub fn implies(own: Name, other: Name) -> Bool {
  if own.same_as(other) { return true }
  (mine, theirs) = (cases_of(own), cases_of(other))
  if mine.all(case => theirs.any(it => case.has_all_of(it))) { return true }

  // An "or" may join just a part of each case, and "a laptop that's lost or stolen" is a laptop.
  if not is_list_of_things(mine) {
    return mine.any(case => theirs.any(it => case.is_narrower_than(it)))
  }

  // A list's things may share its ending, as in "a Mac or an iPad on loan".
  mine[0].had_article
    and theirs.any(it => not it.had_article and mine[mine.size - 1].is_narrower_than(it))
}

// "A Mac on loan or an iPad" is one, but "a Mac with a crack or a dent" has an article too many.
fn is_list_of_things(cases: [Case]) -> Bool {
  cases[1..].all(case => case.had_article)
    and cases.all(case => case.words.all(word => word.text != "a"))
}

// Whether one only adds a denial to the other. One that comes after an "or" doesn't deny the whole.
pub fn are_opposite(a: Name, b: Name) -> Bool {
  (first, second) = (cases_of(a), cases_of(b))
  first[0].main_words() == second[0].main_words()
    and first[0].denials() != second[0].denials()
    and first[1..].map(case => case.words) == second[1..].map(case => case.words)
}

// A denial goes with the word after it, so "not a Mac" doesn't have the word "Mac".
data Word { text: Text, is_denied: Bool }

// One of a condition's alternatives, without its opening.
data Case { words: List<Word>, had_article: Bool }

fn Case.has_all_of(self, other: Case) -> Bool {
  not other.words.is_empty() and other.words.all(word => @words.has(word))
}

fn Case.is_narrower_than(self, other: Case) -> Bool {
  @has_all_of(other) and not other.has_all_of(self)
}

fn Case.main_words(self) -> List<Text> {
  @words.map(word => word.text).filter(text => text is not "a" | "with")
}

fn Case.denials(self) -> Int { @words.count(word => word.is_denied) }

// There's always at least one.
fn cases_of(phrase: Name) -> List<Case> {
  var key = phrase.key.replace("n't", " not")

  // "A Mac, an iPad or a phone" lists three.
  if key.contains(" or ") {
    for article in articles { key = key.replace(", {article}", " or {article}") }
  }

  parts_of(key).map(part => {
    rest = without_opening(part, articles)
    Case { words: words_of(rest), had_article: rest != part }
  })
}

// Marks inside a word stay, since "Mac/iPad" is no narrower than "Mac".
const marks_round_words = ascii_set(`.:;!?()[]"'-`)

// The articles count as one word. They can't be left out, since "block A" isn't any block.
fn words_of(part: Str) -> List<Word> {
  var words = List<Word>(), is_denied = false
  for typed in part.replace(",", " ").words() {
    match typed.trim_chars(marks_round_words) {
      "" => continue
      "no" | "not" | "without" => is_denied = true
      "a" | "an" | "the" => if not is_denied { words.push(Word { text: "a", is_denied }) }
      text => {
        words.push(Word { text, is_denied })
        is_denied = false
      }
    }
  }

  words
}

test "a condition is parted at the word “or”, and each part loses its opening" {
  expect alternatives("it's a mac, or it is an ipad (or the phone)") == ["mac", "ipad", "phone"]
  expect alternatives("the a team or another floor") == ["a team", "another floor"]
  for whole in ["or", "in the or", "a", "it's", "mac/ipad"] {
    expect alternatives(whole) == [whole]
  }
}
