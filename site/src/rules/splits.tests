// Splits whose conditions are drawn by their meaning, and then put into words. The model only looks
// at the meaning, so it shares nothing with the code that reads the words.
import ./helpers { course_of }
import ./report { Report }
import ./tickets

// "Monitor" has an "or" in it, and "Android" begins like an article.
table Case   | article: Str | words: Str {
  mac        | "a"          | "Mac"
  loaned_mac | "a"          | "Mac on loan"
  android    | "an"         | "Android"
  monitor    | "a"          | "monitor on loan"
}

table Opening | words: Str {
  bare        | ""
  article     | "$ "
  the         | "The "
  its         | "it’s $ "
  it_is       | "It is $ "
}

table Joint | words: Str {
  plain     | " or "
  loud      | " OR "
  comma     | ", or "
}

data Alternative { case: Case, opening: Opening }
data Branch { first: Alternative, second: Alternative?, third: Alternative?, joint: Joint }

fn Branch.alternatives(self) -> List<Alternative> {
  [some(@first), @second, @third].filter_map(it => it)
}

fn Branch.cases(self) -> List<Case> { @alternatives().map(it => it.case) }

fn Branch.text(self) -> Text {
  @alternatives()
    .map(it => it.opening.words.replace("$", it.case.article) + it.case.words)
    .join(@joint.words)
}

fn Branch.lists_all_of(self, other: Branch) -> Bool { other.cases().all(it => @cases().has(it)) }

fn table_of(conditions: [Text]) -> List<Text> {
  List.filled_by(conditions.size, i => Text("Ash\tPC\tQueue {i}\t{conditions[i]}"))
}

test "two branches are kept out exactly if one lists all of the other's cases" (
  a: Branch,
  b: Branch,
) {
  report = Report(table_of([a.text(), b.text()]).join("\n"))
  do_clash = a.lists_all_of(b) or b.lists_all_of(a)
  expect report.problems.map(it => it.line) == [1, 2].filter(_ => do_clash)
  expect report.drilled.map(it => it.line) == [1, 2].filter(_ => not do_clash)
}

// All that might be true of the person who sent a ticket.
data Facts { is_mac: Bool, is_ipad: Bool, is_on_loan: Bool, is_vip: Bool }

table Meaning        | words: Str {
  mac                | "a Mac"
  not_mac            | "not a Mac"
  ipad               | "an iPad"
  not_ipad           | "it isn't an iPad"
  on_loan            | "on loan"
  vip                | "VIP"
  loaned_mac         | "it's a Mac on loan"
  vips_mac           | "the Mac (VIP)"
  own_mac            | "a Mac that's not on loan"
  other_vip          | "VIP, but not a Mac"
  mac_or_ipad        | "a Mac or an iPad"
  vip_or_mac         | "VIP or Mac"
  loaned_mac_or_ipad | "a Mac on loan or an iPad"
  vip_or_loaned_mac  | "VIP or a Mac on loan"
}

fn Meaning.holds(self, facts: Facts) -> Bool {
  match self {
    :mac => facts.is_mac
    :not_mac => not facts.is_mac
    :ipad => facts.is_ipad
    :not_ipad => not facts.is_ipad
    :on_loan => facts.is_on_loan
    :vip => facts.is_vip
    :loaned_mac => facts.is_mac and facts.is_on_loan
    :vips_mac => facts.is_mac and facts.is_vip
    :own_mac => facts.is_mac and not facts.is_on_loan
    :other_vip => facts.is_vip and not facts.is_mac
    :mac_or_ipad => facts.is_mac or facts.is_ipad
    :vip_or_mac => facts.is_vip or facts.is_mac
    :vip_or_loaned_mac => facts.is_vip or (facts.is_mac and facts.is_on_loan)
    :loaned_mac_or_ipad => (facts.is_mac and facts.is_on_loan) or facts.is_ipad
  }
}

fn all_facts() -> List<Facts> {
  List.filled_by(16, n => Facts {
    is_mac: n % 2 == 1,
    is_ipad: n / 2 % 2 == 1,
    is_on_loan: n / 4 % 2 == 1,
    is_vip: n / 8 == 1,
  })
}

// The claims on `make` ask the code what a condition implies, so they can't check that.
test "a ticket rules out another branch, unless that must hold as well or is its opposite" {
  (own, other, is_kept_out) = (each(Meaning.all), each(Meaning.all), each(false, true))
  var lines = table_of([Text(own.words), Text(other.words)])
  if is_kept_out { lines[1] = lines[1].replace("Queue 1", "") }
  course = course_of("Ash", lines.map(line => line[..]))
  if course.routes.is_empty() and not is_kept_out { return }

  must_hold = all_facts().all(facts => other.holds(facts) or not own.holds(facts))
  is_opposite = all_facts().all(facts => other.holds(facts) != own.holds(facts))
  ticket = tickets.make(course, course.routes[0], 1)
  expect ticket.detail?.text == own.words
  expect ticket.ruled_out.map(phrase => phrase.text)
    == [Text(other.words)].filter(_ => not must_hold and not is_opposite)
}

test "a split is the same however its last branch says “otherwise”" (others: List<Meaning>) {
  wording = each(
    "else",
    "other",
    "default",
    "anything else",
    "everything else",
    "all others",
    "all other cases",
    "in all other cases",
    "any other case",
  )
  conditions = others.map(other => Text(other.words))
  usual = Report(table_of(conditions + [Text("otherwise")]).join("\n"))
  for typed in [Text(wording), " {wording.upper_ascii()}."] {
    expect Report(table_of(conditions + [typed]).join("\n")) == usual
  }
}
