// Splits whose conditions are drawn by their meaning, and then put into words. The model only looks
// at the meaning, so it shares nothing with the code that reads the words.
import ./report { Report }

// "Monitor" has an "or" in it, and "Android" begins like an article.
table Case   | article: Str | words: Str {
  mac        | "a"          | "Mac"
  loaned_mac | "a"          | "Mac on loan"
  android    | "an"         | "Android"
  monitor    | "a"          | "monitor on loan"
}

table Opening | words: Str {
  bare        | ""
  article     | "$ "
  the         | "The "
  its         | "it’s $ "
  it_is       | "It is $ "
}

table Joint | words: Str {
  plain     | " or "
  loud      | " OR "
  comma     | ", or "
}

data Alternative { case: Case, opening: Opening }
data Branch { first: Alternative, second: Alternative?, third: Alternative?, joint: Joint }

fn Branch.alternatives(self) -> List<Alternative> {
  [some(@first), @second, @third].filter_map(it => it)
}

fn Branch.cases(self) -> List<Case> { @alternatives().map(it => it.case) }

fn Branch.text(self) -> Text {
  @alternatives()
    .map(it => it.opening.words.replace("$", it.case.article) + it.case.words)
    .join(@joint.words)
}

fn Branch.lists_all_of(self, other: Branch) -> Bool { other.cases().all(it => @cases().has(it)) }

fn table_of(branches: [Branch]) -> List<Text> {
  List.filled_by(branches.size, i => Text("Ash\tPC\tQueue {i}\t{branches[i].text()}"))
}

test "two branches are kept out exactly if one lists all of the other's cases" (
  a: Branch,
  b: Branch,
) {
  report = Report(table_of([a, b]).join("\n"))
  do_clash = a.lists_all_of(b) or b.lists_all_of(a)
  expect report.problems.map(it => it.line) == [1, 2].filter(_ => do_clash)
  expect report.drilled.map(it => it.line) == [1, 2].filter(_ => not do_clash)
}
