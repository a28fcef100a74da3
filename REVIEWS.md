# Reviews

## 9 January 2027, at 771479e

I read all of the code, and drove the built page in Chromium. I tried some 45 odd tables and team
lists, names with symbols and in other scripts, two tabs at once, files in both orders, Undo twice
over, mistyped dates, a link to a copy in a folder, a phone's screen, 1,000 rows combined or chained,
a split of 300 branches, and 300 progress files. The spreadsheet kept Team's starting order however
the screen was sorted. I found no fault in it, and no case against a claim. I didn't open it in Excel.

### Bugs, worst first

A slash parts a table's lines, and the learner is from Ash.

1. **Rows are read under headings that come below them, so a table is taught backwards.**
   - Input: `Ash,Mail,Chat` / `Ash,PC,Desk` / `Company,New,Old` / `Elm,Wiki,Post`, with an empty line
     before the headings, as when Elm's table is pasted under Ash's.
   - Right: Mail goes to Chat. README.md says that a row is read under the nearest headings above it,
     and in the usual order if it has none.
   - Seen: Chat goes to Mail, and Desk to PC, with nothing reported or to check. Answering Chat is
     stamped "Old habit", with "It's Mail now". Likewise, `Ash,PC,Macs,a Mac` / `Ash,PC,Desk,otherwise`
     above `Company,Old,New,Examples` lose their conditions, and are kept out as a contradiction.

2. **A placeholder under Examples makes a ticket that nobody can route.**
   - Input: `Company,Old,New,When,Examples` / `Ash,Mail,Chat,N/A,My inbox is full` /
     `Ash,Fax,Scan,N/A,N/A`.
   - Right: the Fax ticket mentions Fax, as it does with no examples, or the manager is told. "N/A"
     already means blank under Old, New and When, and a ticket has to show what it's about.
   - Seen: nothing is reported. The whole ticket is "N/A. Sorry if this is the wrong place to ask."
     It's scored like any other, so "I don't know" counts as "Not learned yet". An example of "-" or
     "TBD" does the same.

3. **A link in a Jira table is cut in two, and drilled without warning.**
   - Input: `||Company||Old name||New name||When||` / `|Ash|[Fax|https://fax.example]|Scan| |`.
   - Right: Fax goes to Scan, or the line is reported. README.md offers Jira's tables, where that's how
     a link is written, and says that the manager is asked to check a cell that looks cut in two.
   - Seen: nothing is reported or to check. The ticket says "Please pass this to [Fax" and "Confirmed:
     Scan", and the feedback is "It goes to https://fax.example]."

4. **A large team's progress is said to be added, and is gone after a reload.**
   - Input: a table with 120 rows for each of two companies, such as
     `Ash,Ash queue 001,Service desk 001`. Add 300 people's files, each with all 120 names
     clock-tested. I generated the files, in the page's format.
   - Right: all are kept, or a file that can't be is refused by name. README.md gives no such limit,
     and spoke of tests with 1,000 rows and 300 people.
   - Seen: each file gets "…'s progress is added", and Team says "300 of 300 are ready". One notice
     says "Your changes couldn't be saved on this device", but not whose. After a reload it's "265 of
     265". With 500 names each, 63 people of 80 are kept. With 50 names each, all of 100 are.

5. **A mistyped cutover date erases the one in use.**
   - Input: with cutover on 11 March 2027, type 03/18/27 or 04/31/2027 over it, and press "Use this
     table".
   - Right: the date is refused, and 11 March stays. The manager didn't ask to clear it.
   - Seen: the saved date is cleared, with "The drill now uses this table". Only then does a notice say
     what was wrong, such as "Enter the year in full". Team says "There's no cutover date", and
     someone who was Behind is On course.

6. **Undo can lose a table for good.**
   - Input: with `Ash,Mail,Chat` in use, type `Ash,Fax,Scan`, press "Use this table", type a cutover
     date, and press Undo within the ten seconds.
   - Right: the typed table goes back to being an edit, as it does if the date isn't touched. README.md
     says that a table that's replaced can be had back.
   - Seen: the editor has `Ash,Mail,Chat`. `Ash,Fax,Scan` is neither on the page nor in its storage.

7. **A wiki line that lacks its last bar leaves its split open.**
   - Input: `| Company | Old | New | When |` / `|---|---|---|---|` / `| Ash | PC | Macs | a Mac` /
     `| Ash | PC | Desk | otherwise |`. Markdown allows that bar to be left off.
   - Right: the ticket for Desk rules out "a Mac". README.md says that it does even for an unreadable
     branch, and SPEC.md that a ticket always settles its split.
   - Seen: line 3 is reported as having "more cells than there are columns", though it has four. The
     ticket for Desk is "I think this is one for PC", with no detail at all.

### For the owner to decide

These are new:

- **Should running out of time in a rush put off a review that wasn't due?** Kim is right on 1 March
  at 09:00, and cutover is 3 March. On 2 March at 08:00 she tries a rush and runs out of time. Her
  check moves from 09:00 that day to 3 March, and she goes from On course to Behind.
- **Should a placeholder under When count as a condition?** `Ash,PC,Macs,TBD` / `Ash,PC,Desk,TBC` is
  drilled as "Confirmed: TBD. Not the case: TBC". "-" there means always, but "--" is a condition, so
  `Ash,PC,Macs,--` / `Ash,PC,Desk,a Mac` isn't reported as a contradiction.
- **Should "Double every clock" follow a person's newer file?** The first file that's added decides.

README.md already gives these as limits. I saw each, and each could hurt someone:

- Two people named Kim Lee from Ash become one. One's open habit vanishes, and Team shows Ready.
- A habit that was beaten at a computer a year ahead hides today's slip, and Team shows Ready.
- Overlaps give tickets that deny themselves: "Confirmed: iPad. Not the case: Mac, iPad or phone",
  "Confirmed: a MacBook. Not the case: a Mac", and "Confirmed: VIP. Not the case: a Mac · not a Mac".
- Once the team list has Kim Lee, a Guest who is Kim Lee can't download under her own name.
- The name `Jo;=1+1` goes into the spreadsheet as it is, which matters where semicolons part cells.
