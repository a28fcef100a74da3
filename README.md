# Unlearning the Old Names

This page is a drill for two help desks that have merged, and have to stop using their old names for
systems and queues. A manager pastes in a table of old and new names, and each technician routes
short made-up tickets. The page keeps two kinds of mistake apart. An **old habit** is an answer that
used to be right, and is retested against a clock after longer and longer gaps. Any other mistake is
a name that's **not learned yet**. The manager can see who will be ready by cutover, and which names
give trouble.

## Running it

The page is written in Stet, whose pages are experimental, and it has been tried only in Chromium. It
has no server, and keeps everything in the browser. This serves it at http://127.0.0.1:8080:

    stet run --watch

It opens with a made-up merger, so there's something to try at once. To put it on any static host,
run `stet release`, which writes the site to site/dist.

## An example

1. Open *Table*, press "Clear", and paste these lines:

   ```
   Company | Old name | New name
   Ash     | Mail     | Chat
   Elm     | Post     | Chat
   ```

   The page says "2 rows to drill, for Ash and Elm". Press "Use this table".
2. Open *Drill*, type "Kim Lee" as your full name, and pick Ash.
3. Press "Start a shift". The ticket is one for Mail. Pick "Mail" from the list, as someone might out
   of habit. The ticket is stamped "Old habit", and the page says "It's Chat now."
4. Open *Team*. Kim Lee is On course, with 1 under "Old habits", and "Mail → Chat" is among the names
   that give trouble.

With a real team, the manager also sets a cutover date under *Table*, and presses "Copy a link for
the team". Technicians open that link, which holds the table, study *What changed*, and drill. Each
presses "Download my progress", and the manager adds their files under *Team*.

## What's proved, and what's only tested

The heart of the drill is proved, for every table once it has been read into rows. An old habit is
recognized and retested, each ticket has the detail that settles it, and contradictory rows are kept
out. Nobody is Ready too soon, and progress files can be added in any order.

Reading the pasted text is only tested. A row that's misread is drilled as it was read, so check the
rows that *Table* lists. Saving, links, the running clock and all that's drawn are only tested too.

## The rules

Each rule is marked *Proved* or *Tested*, and a mark covers what comes before it, back to the last
mark. The [rules that must always hold](#rules-that-must-always-hold) come last, since they use the
others' words.

### Reading the table

A table can come from a spreadsheet, a CSV file or a wiki such as Jira or Confluence. These are all
of its columns, in their usual order:

    Company   | Old name | New name      | When                | Examples
    Larkspur  | Hardware | Apple Bench   | the laptop is a Mac | My laptop won't charge
    Larkspur  | Hardware | Endpoint      | otherwise           | My laptop won't charge
    Larkspur  | Atlas    | Knowledge Hub
    Tidewater | Atlas    | Sales Apps
    Both      | Printers | Workplace     |                     | It's jammed; We're out of toner

- Each row is read under the nearest headings above it, or in the usual order if there are none. So
  several tables can be pasted together, if they have one separator. *Tested.*
- Names and conditions are the same if they differ only in case, spacing, the kind of quote or dash,
  or invisible characters. Accents and other punctuation count. *Tested.*
- A placeholder is "TBD", "TBC", "N/A", "?" or a dash (even "--"). It counts as blank in every
  column, and as one example among several. A line with one for its company, or for either name, is
  reported as unreadable, with the placeholder quoted. "NA" and "TBD Team" are names. A condition
  loses its "if" and its full stop first, so "if TBD" is blank too. *Tested.*
- The manager is asked to check a column that's left out, a quote that runs over other rows, and some
  cells that look cut in two, but those rows are still drilled. An unquoted comma is only noticed if
  it makes a cell too many, or is spaced unlike the line's other commas. A bar is only noticed if it
  makes a cell too many, or has a backslash before it. *Tested.*
- Two rows contradict each other if they send one company's old name to different places, and their
  conditions are the same, overlap, or one is blank. Both are reported by their lines and never
  dealt, as is every unreadable line. No other row is kept out, so the name's other branches are
  still drilled. Branches that each have an alternative of their own, combined names, and a name
  that each company used its own way never count as contradictions. *Proved.*
- A blank condition means "always", so the rest of a split has to say "otherwise", or "else", "all
  other cases", "any other case" or the like. *Tested.*
- A condition is parted into alternatives at the word "or", with any comma or brackets beside it.
  Each loses an opening "it's" or "it is", and then "a", "an" or "the". *Tested.* Two conditions
  overlap if all of one's alternatives are among the other's, as with "it's a Mac" and "a Mac or an
  iPad". *Proved.*
- A company is in the table even if all of its lines are kept out. A line with only one cell filled
  in is taken for a title, and names no company. One with a cell too many names the company that it
  would if its condition had been cut, or else its old name. *Tested.* A company in the table is
  offered in the drill exactly if it has a row to drill, even one that's for both. *Proved.*

### Tickets

- **A name is read by the learner's own background.** They're drilled on all of their company's
  uncontradicted rows and the shared ones, and never on the other company's. Old and new names are
  offered in one list, which always has the right answer and the old one. *Proved.*
- **A ticket settles its split.** It carries its row's condition, and rules out that of each of the
  name's branches that leads elsewhere, even a contradictory one, or an unreadable one as far as it
  could be made out. It leaves out only a condition that its own implies, or is the opposite of. It
  never rules out its own condition, or one that this implies. All of the company's drilled rows that
  match its subject and its detail, down to their punctuation, lead to one place. *Proved.*
- An unreadable line is taken for a branch of any name that its other cells allow. With no old name,
  that's any split. If it has too many cells, each way of rejoining one cut cell is ruled out.
  *Tested.*
- Conditions are compared by their wording, and aren't understood. If one has all of another's words
  and more, as "a laptop on loan" has, it implies the broader one and wins, so its ticket says
  nothing of the broader. "Not a Mac" doesn't have the word "Mac", and a condition that adds only a
  "not" is the other's opposite. *Tested.*
- A list of things, such as "a Mac on loan or an iPad", implies a condition only if each thing does,
  though they may share an ending, as in "a Mac or an iPad on loan". Any other "or" may join just
  two words, as in "a laptop that's lost or stolen", so there one narrower alternative is enough.
  *Tested.*

### Answers and retests

| After | It's asked again in | Against a clock of |
|-|-|-|
| An old habit (a *slip*) | 1 minute, 1 hour, 2 days, 1 week | 15, 12, 10, 8 seconds |
| Any other wrong name, or "I don't know" (a *miss*) | 30 seconds, 10 minutes, 1 day | none |
| A right first answer | 1 day | none |

- Those are the gaps and clocks, and a name is *settled* once it has passed its retests. *Tested.* A
  *rush* puts names that someone has met against an 8-second clock, to bring out habits that a calm
  answer hid. Every clock is doubled for someone who has chosen that. *Proved.*
- **A habit is recognized.** An answer is a habit exactly when it's the ticket's old name and that
  is no longer right. So the other company's old name is a miss, since it was never right for this
  learner. Running out of time is neither, and nor is any answer that comes after the clock.
  *Proved.*
- **Habits and ignorance are tracked apart.** Each answer is counted once, as what it was, and as
  timed exactly when its ticket had a clock. A slip starts the habit's retests over, and a miss
  starts the other kind over. Neither changes the other's step, and nobody is given a habit that
  they haven't shown. *Proved.*
- **A habit is retested after longer gaps, and under time pressure.** Each gap is longer than the
  last, and than a missed name's at the same step, and each step's clock is shorter. A habit moves
  on only for a right, timed answer that comes a whole gap after the last answer for that row. So
  after a timeout, the same retest comes again after its gap. *Proved.*
- **A missed name is retested too.** It moves on one step for a right answer that comes after the
  step's whole gap. An early right answer doesn't put that off, but any other answer starts the wait
  over, even running out of time in a rush. No name is settled by a first answer or a wrong one. A
  computer whose clock is wrong can't hold a retest of either kind off for more than its gap and a
  minute. *Proved.*
- **A shift deals what's waiting.** It goes on until it has had ten answers or nothing is ready, or
  until someone ends it. A habit that's due comes first, with its own step's clock. A rush deals due
  retests, then due reviews of other names, then settled names that aren't clock-tested, and then the
  rest. Its clock is never longer than a habit's own. *Proved.*
- **An open ticket can't be skipped within a shift.** Ending the shift puts it back unscored, as does
  pausing a timed one. *Proved.* Leaving or hiding the page pauses it. *Tested.*
- **Each row has its own progress.** Two rows share it only if their names and condition are the
  same, and then they're drilled as one. So it stays with a row through edits to the table, unless
  those change. An answer changes no other row's progress, and no other person's. *Proved,* for
  names with no tabs, which is checked whenever a row is made. Progress that an earlier version
  saved stays with its row too, even under a condition that's now a placeholder. *Tested.*

### Ready for cutover

- **The date.** The manager can set, change or clear a cutover date under *Table*. Cutover is the
  start of that day, in the local time of whoever is looking. Desks and *Team* show it, with the
  calendar days left or gone by. It's an edit like any other until "Use this table" is pressed, and
  is put to use, undone and sent in the link with the table. Accepting a link that has no date
  clears one. A link replaces the sample without asking only while the sample has no date. *Tested.*
- **A settled name is clock-tested** once it has had a right answer against a clock, doubled or not,
  that settled it or found it settled, later than its latest slip and miss at any computer. A mistake
  cancels every test that came before it or that its computer knew of, and only a new test makes up
  for that. Running out of time neither earns a test nor loses one. *Proved.*
- **A status** is the first in the table below that fits, counting only the person's rows in the
  table in use. The **forecast** is when they would be ready if, from now on, they answered every
  ticket rightly the moment it was due, and answers and rushes took no time. *Proved.*

  | Status | When |
  |-|-|
  | Not started | None has been answered |
  | Ready | All are clock-tested |
  | Behind | The forecast is later than cutover. With no date, nobody is |
  | Stalled | There has been no answer for over 72 hours, though all that time a ticket was waiting or a settled name needed its clock test. A new name has always been waiting |
  | On course | Otherwise |

- A forecast is compared with cutover exactly, and shown without its seconds. So one of 00:00:30 on
  cutover day reads as midnight, and is Behind. Running out of time counts as an answer, for "Not
  started", "Stalled" and the last answer. *Tested.*
- A desk shows its own status. It says that a rush is next when no ticket is waiting, and a settled
  name isn't clock-tested. *Tested.*

### People and their files

- A person is a name of up to 40 characters and a company. A name of one word is accepted, and one
  that can't be seen counts as blank. Someone who gives no name drills as a Guest, and a browser has
  one Guest for each company. *Tested.*
- **No file carries a Guest's progress,** whether it's downloaded or added. A Guest who gives a name
  keeps all of their progress and their clock setting, and nobody else's changes. The name is
  refused exactly if it's blank, is "Guest", or belongs to someone from that company in this
  browser, and then nothing changes. *Proved.* A Guest is asked for a full name when they download
  their progress, and the desk and the file then go to that person. So a Guest's file from an
  earlier version has to be downloaded again. *Tested.*
- **Progress files keep to the drill's rules.** Every row in a file is taken in, and nobody else's
  progress changes. A mistake at either computer stands until retests that came after it are passed.
  An answer elsewhere moves a habit only if it was a slip or a passed retest there, and a missed name
  likewise. The order of the files makes no difference to progress, and an old file undoes nothing.
  Retests that were passed elsewhere count if that computer had all the progress that's here. "Double
  every clock" is taken from a file only for someone who's new here. *Proved.*
- A row's retests of each kind come from the computer that saw its latest mistake of that kind,
  going by the computers' own clocks. If both saw it, the one that has passed more retests wins, and
  a retest's gap is judged by the answers that its computer knew of. Tallies take the larger of the
  two, since the files may share answers. Mistakes that were saved before they had dates count as
  older than the rest, and among themselves the larger tally counts as the later. *Tested.*
- **A full browser refuses files and lists.** It has room for about 5 MB, which is some 70 people
  with 500 names each, or 265 with 120, and removing people makes room. A file that there's no room
  to save changes nothing. *Team* names it and says why, until that's dismissed or the page is
  reloaded, even if the file is added later. A team list that doesn't fit adds nobody, and a notice
  says so. *Tested.*

### Team

- *Team* counts the people of each status and the lines that are kept out of the drill, and lists
  those to chase first. It keeps each date on one line, and its time of day on one line. *Tested.*
- People from any company in the table can be on a team list, have their files added, and are
  counted. If it has no rows to drill, they're Not started, and have no forecast or desk. *Tested.*
- **Nobody with a name drops out unannounced.** Whatever the table, each is either counted or listed
  as not counted, and never both. An edit that would drop their company has a warning for it.
  *Proved.* *Table* shows that warning before the edit is used, with the number of people who would
  be listed, which leaves out Guests. A link's table brings no warning. *Team* lists those who
  aren't counted by name and company, and they can be removed like anyone else. They're in no figure
  and not in the spreadsheet. They return with the old spelling, since the page never guesses at a
  renaming. *Tested.*
- **The team list** is pasted under "Who's expected", with a name and a company on each line. If
  there's room, everyone who's read from it is then here, and whoever is added was on it and has no
  progress. None has a name that's blank, too long or "Guest", or a company that wasn't found in the
  table. *Proved.* Every good line is read, and every other is reported and skipped, even headings.
  Empty lines and columns after the second are left out. A quote that's never closed is reported, and
  then nobody is added. The list stays out of the link. *Tested.*
- **"Download as a spreadsheet"** saves a CSV file that's named for the local day, such as `Team
  2027-03-01.csv`. With nobody to report, the button is disabled. Its lines are by status and then
  by name, however the screen is sorted or scrolled, and two people with one name and status keep
  the order that they have there. *Names* is how many that person has to learn. Times are local,
  with the seconds dropped. A cell with a comma or a double quote is quoted. The file is UTF-8 with
  a byte order mark, and every line ends in CRLF. *Tested.* A time's cell is empty exactly when
  there's no such time. A name or company that begins with `=`, `+`, `-` or `@` gets an apostrophe
  in front, inside any quotes, so that none begins as a formula does. *Proved.*

      Technician,Formerly of,Status,Forecast,Last answer,Old habits,Not learned yet,Settled,Clock-tested,Names
      Sam Roy,Elm,Not started,2027-03-02 09:00,,0,0,0,0,1
      Kim Lee,Ash,On course,2027-03-10 10:01,2027-03-01 09:00,1,0,0,0,1

### Rules that must always hold

- **Nobody is Ready too soon.** Someone is Ready exactly when they have rows to drill, and each is
  settled, with no habit, and is clock-tested. That holds in whatever order files are added.
  *Proved.*
- **Someone who does just what the forecast assumes is Ready exactly when it said.** A name's
  forecast doesn't move while they wait for its next ticket, answer that rightly, or are right in a
  rush. Those tickets come to an end, and the name is settled just when the forecast is reached. A
  person's forecast is that of their slowest name. *Proved.* Whole shifts and rushes then make them
  Ready at that very moment. *Tested, on generated histories.*
- **Nobody gets a habit or a miss from keys that they typed for another ticket.** When time runs out,
  the ticket stays on the screen as "Out of time". There, Space doesn't continue. Enter does, once a
  second has passed since both the timeout and the last character typed, and a click on Continue does
  at once. *Tested.*
- **Progress that's said to be added is kept.** A file is only said to be added after a save that the
  browser accepted. *Proved.* Its person is then on *Team* with that progress after a reload, counted
  or listed as not counted, until they're removed. *Tested.*
- **Nobody's progress is changed** by pasting a team list, or by downloading the spreadsheet, which
  never touches the browser's storage. *Proved.* Nor is it by setting a date. *Tested.*
- **The spreadsheet says what *Team* shows.** Whatever the names contain, it reads back as the
  headings, and then ten cells for each person it's given who isn't a Guest, with their name,
  company, status and five figures. *Proved.* It's given the people whom *Team* counts, with Guests
  still marked as such, and with the status, times and figures that are on the screen at that
  moment. Those are worked out each second. *Tested.*
- **Headings never change how a line above them is read,** once the separator has been guessed.
  *Tested.*

### Where the proofs stop

- Apart from the one about a save that the browser accepted, they're about the progress that the open
  page holds, and not about saving it.
- "Another person" means one with another name or company.
- They take a learner's company as given. That the page shows the companies that are offered, and
  passes on the one that was picked, is only tested.
- Those about files are for progress that the page wrote, and not for a file that was edited by
  hand. Which computer's mistake came after the other's is only as right as their clocks, and the
  proof about an old file is for a clock that hasn't been put back.
- Whatever the page records as an answer has the row, verdict and timing that a shift gave it. That
  rests on Stet's experimental model of pages, as do keeping Guests out of files and saying that one
  is added. That every answer does get recorded, for the person at the desk and with the right time,
  is only tested.
- The wording of tickets and reports, searching the list of names, the map, the totals, and passing
  each person's status and figures to *Team* are only tested. Nothing checks that an example says
  what its ticket is about.
- A claim says nothing of a call that panics, as an answer would if its tally had reached 2³² − 1.
  Only a file that was edited by hand can bring that about. Nor can a clock test be earned after a
  mistake that's dated at the very end of time, some 18,000 years from now.

## Limits

- **Two people with one full name and company become one** when their files are added, and one's
  retests can clear the other's habit.
- **Wording can't always tell headings from rows.** `Ash,Legacy Queue,New Tickets` passes for
  headings at the top, and `Source org,Current queue,Target queue` for a row.
- **One separator is guessed for the whole text,** from all of its lines, headings included. Lines
  with another separator are unreadable, wherever they are. The guess can be wrong, with nothing
  reported: - A CSV table is cut at its bars if most lines have a name like "IT | Network". - A
  table of bars that's lined up with tabs keeps the bars in its cells. A blank condition is then
  "|", so rows that contradict each other are drilled.
- **A link in a Jira table, such as `[Fax|https://…]`, is cut at its bar,** and may be drilled that
  way with no warning.
- **A wiki line that lacks its last bar is misread.** It's reported as having too many cells, and its
  split's other tickets don't rule it out, so one for "otherwise" may have no detail.
- **Examples that differ only in punctuation count as different.** "It's down" and "It's down." under
  two old names make tickets that look alike, and have different right answers.
- **Conditions overlap only by the one rule above, and other overlaps go unnoticed.** They can spoil
  a ticket: one for "a MacBook" rules out "a Mac", and two conditions with the same words in another
  order don't rule each other out. Branches are ruled out one by one, even if together they leave a
  ticket no room, as "a Mac or a PC" and "an iPad or a phone" leave none for "a Mac or an iPad", and
  "a Mac" and "not a Mac" none for "VIP".
- **Computers' clocks are trusted.** A habit that was beaten at one that's a year ahead hides real
  slips elsewhere for that year, whenever their files are added. A clock test there likewise counts
  as later than that year's mistakes elsewhere.
- ***Team* knows only the files that it has been given.** Someone who drills elsewhere, and sends no
  new file, comes to look Stalled or Behind.
- **The spreadsheet is for a program that parts cells at commas.** One that's set to semicolons
  shows each line as one cell, unless a name has a semicolon, and could then run what follows that as
  a formula.
- **A name on the team list is taken in that browser,** so a Guest who drilled there can't adopt it
  until the listed person is removed.
- **The drill is practice, and not assessment.** A retest's gap only counts answers to that row, at
  that computer. The map can be read just before a retest, feedback shows a split's other branches,
  and hiding the page puts a timed ticket back. It trusts people not to peek.
- **There are no accounts.** Whoever uses a browser can see and change all that's in it.
- **An answer that's given in a full browser isn't saved,** and nor is a new table. A notice says so,
  and they're gone after a reload. If another tab then saves progress, this one saves no more of it,
  and refuses files as if it had no room, until it's reloaded.
- **A browser has no lock on its storage.** If two tabs save within milliseconds, one save may be
  lost, and a browser that's killed can lose its last minute.
- **A mistyped cutover date, such as 31 April, clears the one in use** when "Use this table" is
  pressed.
- **Edits that aren't in use go when the tab is closed.** Putting a table to use can be undone for
  ten seconds. But if anything has been edited since, even the date, Undo loses the table that it
  takes out of use.

## Questions for the owner

- Should *Team* say that a file was drilled on another table? It's added, though none of it may
  count.
- Should `#N/A`, `#REF!`, "TBA", "???" or "No change" be placeholders? They're taught as names.
- Should a wiki's markup, as in `**Fax**` or a row that's struck out, be part of a name? It is.

## The code

    stet prove                       # proves the claims
    stet test                        # runs the tests, some of them in Chromium
    python3 slow/plant_mistakes.py   # checks that each mistake in slow/mistakes.py is caught

The last of those plants its mistakes one at a time. That's slow, so the gate doesn't run it.

- site/src/rules has the rules and their claims, with no vars or views. Reading a table starts at
  paste.stet, headcount.stet says who counts, and refiling.stet reads what earlier versions saved.
- site/src/state has what the page keeps. All progress is saved by saved_roster.stet.
- site/src/views has the screens, each with its styles and tests. A page test gets its table, date
  and people from a `World`, in helpers.tests.

Spec functions, the figures and words that claims spell out, and the tests' plain models repeat the
code on purpose, so keep them apart from it.

Generated tables are read back in each format, and followed from their text to their reports and
tickets, against a plain model. What a ticket rules out is checked against truth tables of its
conditions. The spreadsheet is compared with the screen for generated teams, across a change of
clocks. Page tests read the screens back, including with two tabs at once, with files between
browsers, in another time zone, on a phone's screen, with 1,000 rows and 300 people who have no
progress yet, and with files of 500 names until the browser is full.

The page uses Stet's look, icons, avatar, data_table, code_view, uploads, combobox, tabs, dialog and
toasts. It leaves these:

- data_table's grid, since a manager's table comes as text, and problems are reported by line.
- data_table for those who aren't counted and for refused files, which are plain lists of names.
- uploads' list, since a refused file isn't being sent, and has no progress to show.
- csv's writer for people, which marks and quotes other cells than the spreadsheet's rules call for.
  Its plain writer does the quoting.
- shortcuts, since the only keys are the name field's and Enter, and any letter may begin a name.
- tooltips and relative_time. Hints are written out, and a wait has to count down by the second and
  come due at the same moment as the buttons do. A forecast is given to the minute.
