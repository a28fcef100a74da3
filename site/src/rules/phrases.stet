// What the wording of two conditions shows about how they stand to each other.
import ./names { Name, without_opening }

const subjects: List<Text> = ["it's ", "it is "]
const articles: List<Text> = ["a ", "an ", "the "]

// These may stand beside an "or", as in "a Mac, or an iPad" and "a Mac (or an iPad)".
const marks_round_parts = ascii_set(",;() ")

// The key "it's a mac or an ipad" gives "mac" and "ipad".
pub fn alternatives(key: Str) -> List<Text> {
  parts_of(key).map(part => without_opening(part, articles))
}

// Each still has its article.
fn parts_of(key: Str) -> List<Text> {
  key.replace(" (or ", " or ")
    .split_text(" or ")
    .map(part => without_opening(part.trim_chars(marks_round_parts), subjects))
}

// Whether all of one's alternatives are among the other's.
pub fn overlap(a: Name, b: Name) -> Bool {
  if a.same_as(b) { return true }
  (first, second) = (alternatives(a.key), alternatives(b.key))
  first.all(it => second.has(it)) or second.all(it => first.has(it))
}

test "a condition is parted at the word “or”, and each part loses its opening" {
  expect alternatives("it's a mac, or it is an ipad (or the phone)") == ["mac", "ipad", "phone"]
  expect alternatives("the a team or another floor") == ["a team", "another floor"]
  for whole in ["or", "in the or", "a", "it's", "mac/ipad"] {
    expect alternatives(whole) == [whole]
  }
}
