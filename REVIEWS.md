# Reviews

## 9 January 2027, at 771479e

I read all of the code, and drove the built page in Chromium. I tried some 45 odd tables and team
lists, names with symbols and in other scripts, two tabs at once, files in both orders, Undo twice
over, mistyped dates, a link to a copy in a folder, a phone's screen, 1,000 rows combined or chained,
a split of 300 branches, and 300 progress files. The spreadsheet kept Team's starting order however
the screen was sorted. I found no fault in it, and no case against a claim. I didn't open it in Excel.

### Bugs, worst first

A slash parts a table's lines, and the learner is from Ash.

1. **Rows are read under headings that come below them, so a table is taught backwards.**
   - Input: `Ash,Mail,Chat` / `Ash,PC,Desk` / `Company,New,Old` / `Elm,Wiki,Post`, with an empty line
     before the headings, as when Elm's table is pasted under Ash's.
   - Right: Mail goes to Chat. README.md says that a row is read under the nearest headings above it,
     and in the usual order if it has none.
   - Seen: Chat goes to Mail, and Desk to PC, with nothing reported or to check. Answering Chat is
     stamped "Old habit", with "It's Mail now". Likewise, `Ash,PC,Macs,a Mac` / `Ash,PC,Desk,otherwise`
     above `Company,Old,New,Examples` lose their conditions, and are kept out as a contradiction.

2. **A placeholder under Examples makes a ticket that nobody can route.**
   - Input: `Company,Old,New,When,Examples` / `Ash,Mail,Chat,N/A,My inbox is full` /
     `Ash,Fax,Scan,N/A,N/A`.
   - Right: the Fax ticket mentions Fax, as it does with no examples, or the manager is told. "N/A"
     already means blank under Old, New and When, and a ticket has to show what it's about.
   - Seen: nothing is reported. The whole ticket is "N/A. Sorry if this is the wrong place to ask."
     It's scored like any other, so "I don't know" counts as "Not learned yet". An example of "-" or
     "TBD" does the same.

3. **A link in a Jira table is cut in two, and drilled without warning.**
   - Input: `||Company||Old name||New name||When||` / `|Ash|[Fax|https://fax.example]|Scan| |`.
   - Right: Fax goes to Scan, or the line is reported. README.md offers Jira's tables, where that's how
     a link is written, and says that the manager is asked to check a cell that looks cut in two.
   - Seen: nothing is reported or to check. The ticket says "Please pass this to [Fax" and "Confirmed:
     Scan", and the feedback is "It goes to https://fax.example]."

4. **A large team's progress is said to be added, and is gone after a reload.**
   - Input: a table with 120 rows for each of two companies, such as
     `Ash,Ash queue 001,Service desk 001`. Add 300 people's files, each with all 120 names
     clock-tested. I generated the files, in the page's format.
   - Right: all are kept, or a file that can't be is refused by name. README.md gives no such limit,
     and spoke of tests with 1,000 rows and 300 people.
   - Seen: each file gets "…'s progress is added", and Team says "300 of 300 are ready". One notice
     says "Your changes couldn't be saved on this device", but not whose. After a reload it's "265 of
     265". With 500 names each, 63 people of 80 are kept. With 50 names each, all of 100 are.

5. **A mistyped cutover date erases the one in use.**
   - Input: with cutover on 11 March 2027, type 03/18/27 or 04/31/2027 over it, and press "Use this
     table".
   - Right: the date is refused, and 11 March stays. The manager didn't ask to clear it.
   - Seen: the saved date is cleared, with "The drill now uses this table". Only then does a notice say
     what was wrong, such as "Enter the year in full". Team says "There's no cutover date", and
     someone who was Behind is On course.

6. **Undo can lose a table for good.**
   - Input: with `Ash,Mail,Chat` in use, type `Ash,Fax,Scan`, press "Use this table", type a cutover
     date, and press Undo within the ten seconds.
   - Right: the typed table goes back to being an edit, as it does if the date isn't touched. README.md
     says that a table that's replaced can be had back.
   - Seen: the editor has `Ash,Mail,Chat`. `Ash,Fax,Scan` is neither on the page nor in its storage.

7. **A wiki line that lacks its last bar leaves its split open.**
   - Input: `| Company | Old | New | When |` / `|---|---|---|---|` / `| Ash | PC | Macs | a Mac` /
     `| Ash | PC | Desk | otherwise |`. Markdown allows that bar to be left off.
   - Right: the ticket for Desk rules out "a Mac". README.md says that it does even for an unreadable
     branch, and SPEC.md that a ticket always settles its split.
   - Seen: line 3 is reported as having "more cells than there are columns", though it has four. The
     ticket for Desk is "I think this is one for PC", with no detail at all.

### For the owner to decide

These are new:

- **Should running out of time in a rush put off a review that wasn't due?** Kim is right on 1 March
  at 09:00, and cutover is 3 March. On 2 March at 08:00 she tries a rush and runs out of time. Her
  check moves from 09:00 that day to 3 March, and she goes from On course to Behind.
- **Should a placeholder under When count as a condition?** `Ash,PC,Macs,TBD` / `Ash,PC,Desk,TBC` is
  drilled as "Confirmed: TBD. Not the case: TBC". "-" there means always, but "--" is a condition, so
  `Ash,PC,Macs,--` / `Ash,PC,Desk,a Mac` isn't reported as a contradiction.
- **Should "Double every clock" follow a person's newer file?** The first file that's added decides.

README.md already gives these as limits. I saw each, and each could hurt someone:

- Two people named Kim Lee from Ash become one. One's open habit vanishes, and Team shows Ready.
- A habit that was beaten at a computer a year ahead hides today's slip, and Team shows Ready.
- Overlaps give tickets that deny themselves: "Confirmed: iPad. Not the case: Mac, iPad or phone",
  "Confirmed: a MacBook. Not the case: a Mac", and "Confirmed: VIP. Not the case: a Mac · not a Mac".
- Once the team list has Kim Lee, a Guest who is Kim Lee can't download under her own name.
- The name `Jo;=1+1` goes into the spreadsheet as it is, which matters where semicolons part cells.

## 9 January 2027, again, at 47b40a4

I looked where the review above didn't, in the built page in Chromium. The code hasn't changed since,
so its bugs stand, and aren't repeated here.

I tried real keys, clicks and touch in a shift: typing as the clock runs out, a held Enter, double
clicks, Tab, a resting mouse and a Japanese input method. I tried some 50 more tables and team lists,
very long names, editing a table that people have drilled, and files that were cut short, doubled, in
another encoding or from another table. I also tried a plain http host, cutover days whose midnight is
skipped or repeated, five other locales, and adding 200 files with 100 open habits each, which took
20 seconds. I found no case against a claim.

### Bugs, worst first

A slash parts a table's lines, `⇥` is a tab, and the learner is from Ash.

1. **An answer that's being typed as time runs out is scored against the next ticket.**
   - Input: `Ash,Mail,Service Desk` / `Ash,Help Desk,Support`, with cutover on 8 March. Kim is Ready on
     2 March, and starts a rush that deals Mail first. With a second left, she types "Service Desk" at
     five letters a second, and presses Enter.
   - Right: Mail is "Out of time", and she stays Ready. README.md says that running out of time is
     neither a habit nor a miss, and that nobody is given a habit that they haven't shown.
   - Seen: the space skips the feedback and deals the next ticket, and "Desk" and Enter answer it a
     second later. It's stamped "Old habit", for Help Desk. Kim goes from Ready to Behind, with nine
     days of retests. With `Ash,Atlas,Knowledge Hub` as the second row, it's "Not learned yet" instead.
     An Enter that's just too late also skips the feedback, and starts the next clock.

2. **Respelling a company drops its people from Team, with no warning.**
   - Input: `Ash,Mail,Chat` / `Elm,Post,Chat`, with cutover on 5 March. Kim Lee from Ash has a habit and
     is Behind, and Sam Roy from Elm is Ready. Change "Ash" to "Ash Ltd", and press "Use this table".
   - Right: Kim is still counted, or the manager is told that she no longer is. README.md says that
     progress stays with a row unless its names or its condition change, and gives no such limit.
   - Seen: Team goes from "1 of 2 is ready" to "1 of 1 is ready" and "0 Behind", with no word of Kim.
     Her file is refused, and under Ash Ltd she's Not started, with no habit. Her progress comes back
     only if the old spelling does.

3. **A CSV table whose names have bars in them is cut at the bars, and drilled.**
   - Input: `Ash,IT | Network,Ops | Connectivity` / `Ash,IT | Mail,Ops | Chat` /
     `Elm,IT | Post,Ops | Chat`. That's valid CSV, in which a bar needs no quotes.
   - Right: "IT | Network" goes to "Ops | Connectivity", for Ash, or the manager is asked to check.
   - Seen: "3 rows to drill, for Ash,IT and Elm,IT", with nothing reported or to check. Under
     `Company,Old name,New name`, only the headings are reported, as having "no old name". A ticket then
     says "Please pass this to Network,Ops", and "It goes to Connectivity". If only the new names have
     a bar, every line is unreadable.

4. **A table of bars that's lined up with tabs keeps its bars, and its contradictions are drilled.**
   - Input: `Company⇥| Old name⇥| New name⇥| When` / `Ash⇥| Mail⇥| Chat⇥|` /
     `Ash⇥| Mail⇥| Wiki⇥| VIP`. It's README.md's own layout, as typed in an editor with the Tab key.
   - Right: both rows are reported and kept out, as they are when it's lined up with spaces.
   - Seen: "No row contradicts another". The names are "| Mail" and "| Chat", a blank condition is "|",
     and a ticket says "Confirmed: |. Not the case: | VIP". In such a table, "otherwise" is read as the
     condition "if | otherwise".

5. **Two tickets that differ only by a full stop have different right answers.**
   - Input: `Ash,Fax,Scan,,It's down` / `Ash,Phone,Voice,,It's down.`
   - Right: each ticket mentions its old name, as it does without the full stop. README.md says that
     rows which match a ticket word for word lead to one place.
   - Seen: nothing is reported, and neither ticket has a detail. Scan is "Routed" for "It's down", and
     "Not learned yet" for "It's down."

### For the owner to decide

These are new:

- **Should Team say that a file was drilled on another table?** Kim slips on `Ash,Mail,Chat`, and the
  manager's table is `Ash,Mail,Chat Desk`. Her "progress is added", though none of it counts, and she's
  Not started, with no last answer. Nothing suggests that she needs the new link.
- **Should a spreadsheet's error count as a placeholder?** A failed lookup leaves `#N/A` or `#REF!`,
  which is taught: "It goes to #N/A". "TBA", "???" and "No change" are taken as names too.
- **Should a wiki's markup be part of a name?** `**Fax**` and `[Scan](http://x/y)` are taken as they're
  written, as is a row that's struck out with `~~`. Mail in backquotes doesn't contradict plain Mail.
- **Should refused files stay listed?** Each refusal is a notice that goes after about five seconds,
  and leaves no record. Six of them came and went together.

These follow from rules that README.md gives. I saw each, and each could hurt someone:

- `Ash,PC,Macs,a Mac` / `Ash,PC,Tablets,an iPad` / `Ash,PC,Desk,not a Mac or an iPad` is a sound split,
  but its last two rows are kept out as an overlap.
- Kim slips at one computer at 09:00, and at another at 09:05. She then passes all four retests at the
  first, and is Ready. The second one's old file puts her back at the first retest, and Behind, though
  every retest came after both slips.
- A branch that's typed with commas under a table from a spreadsheet is reported, but isn't ruled out.
  The split's "otherwise" ticket then has no detail, as in bug 7 of the review above.
