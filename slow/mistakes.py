"""Each mistake has a name, its file in site/src, the right code, the wrong code, and what has to
catch it: a file of tests, or "prove"."""

MISTAKES = [
    # These seven got past the first tests. They weren't written down, so they're worked out from
    # the tests that commit 4f468c1 added for them.
    ("a calm answer is recorded as timed", "rules/shift.stet",
     "was_timed: question.time_limit is not none", "was_timed: true", "views/desk.tests"),
    ("a row that's due twice is counted twice", "rules/progress.stet",
     " and not entry.memory.is_habit_due(now)", "", "views/desk.tests"),
    ("a problem is marked on the wrong line", "views/editor.stet",
     "Mark { line: problem.line,", "Mark { line: problem.line - 1,", "views/editor.tests"),
    ("the fuse ignores the ticket's clock", "views/shift.stet",
     "* 100 / limit.seconds()", "* 100 / min(limit.seconds(), 8)", "views/shift.tests"),
    ("the advice swaps habits and misses", "views/summary.stet",
     "(shift.count(:habit) > 0, shift.count(:unknown) > 0)",
     "(shift.count(:unknown) > 0, shift.count(:habit) > 0)", "views/summary.tests"),
    ("the team's meters are out of scale", "views/troubles.stet",
     "max(row.habits, row.unknowns)", "max(1, row.unknowns)", "views/team.tests"),
    ("the team counts the wrong names as settled", "rules/team.stet",
     "progress.count(:settled)", "progress.count(:fresh)", "views/team.tests"),

    # These try the claims.
    ("a file's rows are ignored", "rules/learner.stet",
     "{ merged(mine, theirs) } else { theirs }", "{ mine } else { theirs }", "prove"),
    ("a file for someone who's here is ignored", "rules/roster.stet",
     "here.merge(learner)", "here.merge(copy here)", "prove"),
    ("the latest answer decides a merged habit", "rules/merging.stet",
     "if habit_place(a) < habit_place(b)", "if answered_at != a.answered_at", "prove"),
    ("a merge never takes a passed retest", "rules/merging.stet",
     "memory.slips), passed)", "memory.slips), -passed)", "prove"),
    ("a shift deals nothing", "rules/shift.stet",
     "if @outcomes.size == shift_length { return }", "if @outcomes.size >= 0 { return }", "prove"),
    ("a rush forgets what it has asked", "rules/shift.stet",
     "asked = @outcomes.map(", "asked = @outcomes[..0].map(", "prove"),
    ("only a rush's answers are timed", "rules/shift.stet",
     "was_timed: question.time_limit is not none", "was_timed: @pace == :rush", "prove"),
    ("the page changes an answer before saving it", "state/saved_roster.stet",
     "it.record(learner_id, outcome, now)",
     "it.record(learner_id, Outcome { ..outcome, was_timed: true }, now)", "prove"),
    ("every retest has the first step's clock", "rules/dealer.stet",
     "{ memory.habit?.step.time_limit }", "{ some(15s) }", "prove"),
    ("a new name is never ready", "rules/memory.stet",
     "@is_new() or @is_habit_due(now)", "@is_habit_due(now)", "prove"),
    ("a habit's ladder ends early", "rules/memory.stet",
     ":days   => :week", ":days   => none", "prove"),
    ("a missed name can be crammed", "rules/memory.stet",
     "verdict == :right and now >= lesson.due_at()", "verdict == :right", "prove"),
    ("an id leaves out the condition", "rules/rows.stet",
     '"if {phrase.key}"', '"if {phrase.key.first_bytes(0)}"', "prove"),
    ("an unreadable branch isn't ruled out", "rules/tickets.stet",
     "(written + unread)", "(written + unread[..0].list())", "prove"),
    ("a course forgets its contradictory branches", "rules/course.stet",
     "table.agreed + table.disputes.map(it => it.row)).filter",
     "table.agreed + table.disputes[..0].map(it => it.row)).filter", "prove"),
    ("a contradiction isn't reported", "rules/report.stet",
     "(unreadable + disputes)", "(unreadable + disputes[..0].list())", "prove"),
    ("a ticket denies a broader condition", "rules/tickets.stet",
     "not implies(own, rival) and", "not own.same_as(rival) and", "prove"),
    ("only the narrower of two overlapping rows is kept out", "rules/phrases.stet",
     " or b.all(it => a.has(it))", "", "prove"),
    ("a Guest's clock setting is lost with their name", "rules/roster.stet",
     "named = Learner { ..guest, name }",
     "named = Learner { ..guest, name, has_extra_time: false }",
     "prove"),
    ("a Guest may take someone's name", "rules/roster.stet",
     "if @learners.has(named.id()) {", "if @learners.get(named.id()) == named {", "prove"),
    ("a Guest's file is added", "state/progress_files.stet",
     "if learner.is_guest()", "if saved.is_guest()", "prove"),
    ("a calm answer is a clock test", "rules/memory.stet",
     "verdict != :right or not was_timed or later", "verdict != :right or later", "prove"),
    ("a mistake isn't stamped after a clock test", "rules/memory.stet",
     "stamp_after(latest(previous, @tested_at), now)", "stamp_after(previous, now)", "prove"),
    ("a file's clock test is dropped", "rules/merging.stet",
     "latest(a.tested_at, b.tested_at)", "a.tested_at", "prove"),
    ("a rush leaves clock tests to chance", "rules/dealer.stet",
     "{ 2 } else { 3 }", "{ 2 } else { 2 }", "prove"),
    ("a forecast waits for the later of two ladders", "rules/memory.stet",
     "min(habit.due_at(), @lesson", "max(habit.due_at(), @lesson", "prove"),
    ("a forecast of cutover itself is Behind", "rules/readiness.stet",
     "ready_at > limit =>", "ready_at >= limit =>", "prove"),
    ("sitting out a gap counts as stalling", "rules/readiness.stet",
     "due_at < limit)", "due_at < limit + 168h)", "prove"),
    ("a list wipes someone who's here", "rules/roster.stet",
     "_ = @join(person.name, person.company)",
     "@learners[Learner { name: person.name, company: person.company }.id()] = "
     "Learner { name: person.name, company: person.company }", "prove"),
    ("the spreadsheet lists Guests", "rules/spreadsheet.stet",
     "lines = reported(people).map", "lines = people.map", "prove"),
    ("the spreadsheet takes a Guest for a named person", "rules/team.stet",
     "is_guest: learner.is_guest()", 'is_guest: learner.name.text == "Guest"', "prove"),
    ("the spreadsheet runs a name that begins with a minus", "rules/spreadsheet.stet",
     "'+' | '-' |", "'+' |", "prove"),
    ("the spreadsheet swaps two figures", "rules/spreadsheet.stet",
     '"{person.habits}", "{person.unknowns}"', '"{person.unknowns}", "{person.habits}"', "prove"),
    ("only Guests are listed as not counted", "rules/headcount.stet",
     "=> not learner.is_guest() and not", "=> learner.is_guest() and not", "prove"),
    ("a company of one is dropped with no warning", "rules/headcount.stet",
     "warning => warning.people > 0", "warning => warning.people > 1", "prove"),
    ("a file with no room is said to be added", "state/progress_files.stet",
     "    return\n  }\n", "    if @refused.size > 1 { return }\n  }\n", "prove"),

    # These are where the proofs stop.
    ("typing after a timeout doesn't hold Enter back", "state/late_keys.stet",
     "if is_character(key) {", "if is_character(key) and key.shift {", "state/late_keys.tests"),
    ("every feedback holds Space back", "state/late_keys.stet",
     "if verdict == :too_slow {", "if verdict != :habit {",
     "state/late_keys.tests"),
    ("a title is offered as a company", "rules/paste.stet",
     "company = if line.is_title() {", "company = if line.cells.size == 1 {", "rules/audit.tests"),
    ("a tab with unsaved changes erases another tab's file", "state/saved_roster.stet",
     "if @slot.has_failed { fail", "if @slot.is_unreadable and @slot.has_failed { fail",
     "state/no_room.tests"),
    ("the spreadsheet's times all have today's offset", "state/spreadsheet_file.stet",
     "utc_offset(moment)", "utc_offset(min(moment, Clock.now()))", "state/spreadsheet_file.tests"),
    ("the spreadsheet is named for the day in UTC", "state/spreadsheet_file.stet",
     "local_date(Clock.now())", 'local_date(Clock.now(), zone: "UTC")',
     "state/spreadsheet_file.tests"),
    ("the spreadsheet sorts names by their bytes", "state/team_order.stet",
     "locale.sort_by(edit people, person", "people.sort_by(person", "state/spreadsheet_file.tests"),
    ("a spreadsheet of only Guests is offered", "views/team.stet",
     "spreadsheet.reported(@rows).is_empty()", "@rows.is_empty()", "state/spreadsheet_file.tests"),
    ("Team's times break anywhere", "views/people_table.css",
     ".when {\n  font-size: 0.85rem;\n}\n\n.when span {\n  white-space: nowrap;\n}\n", "",
     "views/team_status.tests"),
    ("cutover is at midnight in UTC", "state/changeover.stet",
     "from_ms_since_midnight(0))", 'from_ms_since_midnight(0), zone: "UTC")',
     "views/cutover.tests"),
    ("Undo keeps the new date", "state/changeover.stet",
     "save(earlier)", "save(Plan { ..earlier, cutover: next.cutover })", "views/editor.tests"),
    ("a link replaces the sample's date unasked", "state/sharing.stet",
     " and changeover.cutover is none", "", "state/sharing.tests"),
    ("the figures don't keep up with the time", "state/clock.stet",
     "sleep(1s)", "sleep(1000h)", "views/team_status.tests"),
    ("Team hides a company with nothing to drill", "views/team.stet",
     "people.counted", "people.with_desk", "views/team_status.tests"),
    ("a rush is next while tickets wait", "rules/progress.stet",
     "@waiting(now).total() > 0", "@waiting(now).total() > 9", "views/cutover.tests"),
    ("a listed name of 40 characters is too long", "rules/team_list.stet",
     "char_count() > longest_name", "size > longest_name", "rules/team_list.tests"),
    ("a curly apostrophe makes another name", "rules/names.stet",
     "'‘' | '’' |", "'‘' |", "rules/tickets.tests"),
    ("an unreadable line leaves no scrap", "rules/paste.stet",
     "reason, company, scraps }", "reason, company, scraps: scraps[..0] }", "rules/tickets.tests"),
    ("a denial is never an opposite", "rules/phrases.stet",
     "first[0].denials() != second[0].denials()", "first[0].denials() > 9", "rules/splits.tests"),
    ("one alternative is enough to imply a condition", "rules/phrases.stet",
     "if mine.all(case => theirs", "if mine.any(case => theirs", "rules/splits.tests"),
    ("an alternative keeps its “it is”", "rules/phrases.stet",
     ', "it is "]', "]", "rules/splits.tests"),
    ("a name that begins with a placeholder is one", "rules/names.stet",
     "placeholders.has(key)", "placeholders.any(it => key.starts_with(it))",
     "rules/paste.tests"),
    ("a Jira row's blank cells are taken for double bars", "rules/wiki_bars.stet",
     "  if not table.is_headed or not table.lines[0].has_double_bars { return }\n"
     "  undouble(edit table.lines[0])\n  width = table.lines[0].cells.size\n", "  width = 0\n",
     "rules/paste.tests"),
    ("a Jira row that fits its headings loses its blank cells", "rules/wiki_bars.stet",
     "for edit line in table.lines {\n    if line.has_double_bars and line.cells.size > width {",
     "for edit line in table.lines[1..] {\n    if line.has_double_bars and width > 0 {",
     "rules/paste.tests"),
    ("a named Guest loses their desk", "state/people.stet",
     "  choose(named)\n", "", "views/download.tests"),
    ("saved progress isn't refiled", "state/saved_roster.stet",
     ", from_text: Roster.read", "", "state/progress_files.tests"),
    ("a file's progress isn't refiled", "state/progress_files.stet",
     "refiled(saved)", "saved", "state/progress_files.tests"),
    ("a ticket doesn't show what it rules out", "views/ticket.stet",
     " or not ticket.ruled_out.is_empty()", "", "views/shift.tests"),
    ("a late answer isn't timed from the deal", "state/drill.stet",
     "    @dealt_at = Clock.monotonic()\n", "", "views/shift.tests"),
    ("a second table keeps the first one's columns", "rules/paste.stet",
     "headings = table.headings()", "headings = into_tables(lines)[0].headings()",
     "rules/paste.tests"),
    ("any line may have outer bars", "rules/wiki_bars.stet",
     "  if not has_outer_bars(table.lines[0]) { return }\n", "", "rules/paste.tests"),
    ("a doubt isn't shown", "rules/report.stet",
     "pasted.doubts.sorted_by", "pasted.doubts[..0].sorted_by", "views/editor.tests"),
    ("a habit's retest is promised before an earlier review", "rules/outlook.stet",
     "habit.due_at() <= (", "habit.since <= (", "rules/outlook.tests"),
    ("Undo drops the table that was typed", "views/editor.stet",
     "was_typed: true", "was_typed: false", "views/editor.tests"),
]
