# Unlearning the Old Names

A changeover drill for two help desks that have merged. Technicians route short made-up tickets, and
the page keeps two kinds of mistake apart: an **old habit**, which is an answer that used to be
right, and a name that's simply **not learned yet**.

It's written in Stet, whose pages are experimental, and it has been tried only in Chromium. There's
no server. It opens with a made-up merger, so there's something to try at once.

    stet run --watch    # serves it at http://127.0.0.1:8080
    stet prove          # proves the claims
    stet test           # runs the tests, some of them in Chromium
    stet release        # writes the site to site/dist, for any static host

slow/plant_mistakes.py plants the mistakes that slow/mistakes.py lists, one at a time, and checks
that a test or a claim catches each. It takes several minutes, so the gate doesn't run it.

## Using it

**A manager** pastes the old-to-new table under *Table*, from a spreadsheet, a CSV file or a wiki
such as Jira or Confluence, checks the rows as they were read, and sends the team a link that holds
it. *Team* shows who will be ready, who has which kind of trouble, and with which names. People at
other computers download their progress as a file, which is added there. A Guest's file from an
earlier version is refused, and has to be downloaded again with a name.

    Company   | Old name | New name      | When                | Examples
    Larkspur  | Hardware | Apple Bench   | the laptop is a Mac | My laptop won't charge
    Larkspur  | Hardware | Endpoint      | otherwise           | My laptop won't charge
    Larkspur  | Atlas    | Knowledge Hub
    Tidewater | Atlas    | Sales Apps
    Both      | Printers | Workplace     |                     | It's jammed; We're out of toner

**A technician** picks their former company, studies *What changed*, and works shifts of up to ten
tickets. Old and new names are offered in one list. A *rush* puts names that they've met against an
8-second clock, to bring out habits that a calm answer hid. Anyone can double their clocks. Someone
who gives no name drills as a Guest, and is asked for a full name when they download their progress.

| After | It's asked again in | Against a clock of |
|-|-|-|
| An old habit | 1 minute, 1 hour, 2 days, 1 week | 15, 12, 10, 8 seconds |
| A miss, or "I don't know" | 30 seconds, 10 minutes, 1 day | none |
| A right first answer | 1 day | none |

When time runs out, the ticket stays on the screen as "Out of time". There, Space doesn't continue.
Enter does, once a second has passed since both the timeout and the last character typed, and a click
on Continue does at once. This must always hold:

- Nobody gets a habit or a miss from keys that they typed for another ticket.

## Ready for cutover

**The date.** The manager can set, change or clear a cutover date under *Table*. Cutover is the start
of that day, in the local time of whoever is looking. The date is put to use, undone and sent in the
link with the table. Desks and *Team* show it, with the calendar days left or gone by. It changes no
gap or clock.

**A settled name is clock-tested** once it has had a right answer against a clock, doubled or not,
that settled it or found it settled, later than its latest slip or miss at any computer. Running out
of time neither earns that nor loses it. A rush deals due retests and reviews first, then settled
names that aren't clock-tested, and then the rest.

**The forecast** is when someone would be ready if, from now on, they answered every ticket rightly
the moment it was due, and answers and rushes took no time. Their **status** is the first of these
that fits, counting only their rows in the table in use.

| Status | When |
|-|-|
| Not started | None has been answered |
| Ready | All are clock-tested |
| Behind | The forecast is later than cutover. With no date, nobody is |
| Stalled | There has been no answer for over 72 hours, though all that time a ticket was waiting or a settled name needed its clock test. A new name has always been waiting |
| On course | Otherwise |

*Team* counts the people of each status and the lines that are kept out of the drill, and lists those
to chase first. A desk shows its own status, and says when a rush is what's needed next.

**Not counted.** Guests aside, *Team* lists everyone in this browser whose company isn't in the table
in use, by name and company, as not counted. They can be removed like anyone else. They're in no figure
and not in the spreadsheet, and they return with the old spelling, since the page never guesses at a
renaming. Before an edit is used, *Table* warns of each company with people that it would drop, and
says how many. That number leaves out Guests too, so it's the number who would be listed.

**The team list.** Under *Team*, the manager can paste who's expected, with a name and a company on
each line. Anyone who isn't here yet is added with no progress. A line whose name is blank, too long
or "Guest", or whose company isn't in the table, is reported and skipped. The list stays out of the
link.

These must always hold:

- Nobody is Ready while any of their names has a habit, is unsettled, or hasn't been right against a
  clock since its latest mistake, in whatever order files are added.
- Someone who does just what the forecast assumes is Ready exactly when it said.
- Setting a date or pasting a list changes nobody's progress.

## When the browser is full

A browser has room for about 5 MB, which is some 70 people with 500 names each, or 265 with 120. A
progress file that there's no room to save is refused, and changes nothing. *Team* names each such file
and says why, until that's dismissed or the page is reloaded, even if the file is added later. A team
list that doesn't fit adds nobody, and a notice says so. Removing people makes room. This must always
hold:

- Anyone whose progress was said to be added is on *Team* with it after a reload, counted or listed as
  not counted, until they're removed.

## Team as a spreadsheet

"Download as a spreadsheet" saves a CSV file that's named for the local day, such as
`Team 2027-03-01.csv`. It has a line for each person whom *Team* counts, apart from Guests, by status
and then by name, however the screen is sorted or scrolled. With nobody to report, the button is
disabled.

    Technician,Formerly of,Status,Forecast,Last answer,Old habits,Not learned yet,Settled,Clock-tested,Names
    Sam Roy,Elm,Not started,2027-03-02 09:00,,0,0,0,0,1
    Kim Lee,Ash,On course,2027-03-10 10:01,2027-03-01 09:00,1,0,0,0,1

*Names* is how many that person has to learn. Times are local, with the seconds dropped, and a cell is
empty where there's no time. A name or company that begins with `=`, `+`, `-` or `@` gets an apostrophe
in front, and a cell with a comma or a double quote is then quoted. The file is UTF-8 with a byte order
mark, and every line ends in CRLF.

These must always hold:

- Each line has the status, times and figures that *Team* shows for that person at that moment.
- Whatever a name contains, its line reads back as ten cells.
- Downloading changes nobody's progress.

On the screen, *Team* keeps each date on one line, and its time of day on one line.

## Limits

- **Two people with one full name and company become one** when their files are added, and one's
  retests can clear the other's habit.
- **Wording can't always tell headings from rows.** `Ash,Legacy Queue,New Tickets` passes for headings
  at the top, and `Source org,Current queue,Target queue` for a row.
- **One separator is guessed for the whole text,** from all of its lines, headings included. Lines with
  another separator are unreadable, wherever they are. The guess can be wrong, with nothing reported:
  - A CSV table is cut at its bars if most lines have a name like "IT | Network".
  - A table of bars that's lined up with tabs keeps the bars in its cells. A blank condition is then
    "|", so rows that contradict each other are drilled.
- **A link in a Jira table, such as `[Fax|https://…]`, is cut at its bar,** and may be drilled that way
  with no warning.
- **A wiki line that lacks its last bar is misread.** It's reported as having too many cells, and its
  split's other tickets don't rule it out, so one for "otherwise" may have no detail.
- **Examples that differ only in punctuation count as different.** "It's down" and "It's down." under
  two old names make tickets that look alike, and have different right answers.
- **Conditions overlap only by the one rule below, and other overlaps go unnoticed.** They can spoil
  a ticket: one for "a MacBook" rules out "a Mac", and two conditions with the same words in another
  order don't rule each other out. Branches are ruled out one by one, even if together they leave a
  ticket no room, as "a Mac or a PC" and "an iPad or a phone" leave none for "a Mac or an iPad", and
  "a Mac" and "not a Mac" none for "VIP".
- **Computers' clocks are trusted.** A habit that was beaten at one that's a year ahead hides real
  slips elsewhere for that year, whenever their files are added. A clock test there likewise counts
  as later than that year's mistakes elsewhere.
- ***Team* knows only the files that it has been given.** Someone who drills elsewhere, and sends no
  new file, comes to look Stalled or Behind.
- **The spreadsheet is for a program that parts cells at commas.** One that's set to semicolons
  shows each line as one cell, unless a name has a semicolon, and could then run what follows that as
  a formula.
- **A name on the team list is taken in that browser,** so a Guest who drilled there can't adopt it
  until the listed person is removed.
- **The drill is practice, and not assessment.** A retest's gap only counts answers to that row, at
  that computer. The map can be read just before a retest, feedback shows a split's other branches,
  and hiding the page puts a timed ticket back.
- **An answer that's given in a full browser isn't saved,** and nor is a new table. A notice says so,
  and they're gone after a reload. If another tab then saves progress, this one saves no more of it,
  and refuses files as if it had no room, until it's reloaded.
- **A browser has no lock on its storage.** If two tabs save within milliseconds, one save may be lost,
  and a browser that's killed can lose its last minute.
- **A mistyped cutover date, such as 31 April, clears the one in use** when "Use this table" is pressed.
- **Edits that aren't in use go when the tab is closed.** Putting a table to use can be undone for ten
  seconds. But if anything has been edited since, even the date, Undo loses the table that it takes
  out of use.

## The rules, and what's proved

These are proved for every table, once it has been read into rows. Reading it is only tested, and a
row that's misread is drilled as it was read, so check the rows that *Table* lists.

- **A habit is recognized.** An answer is a habit exactly when it's the ticket's old name and that
  is no longer right. An answer that comes after the clock is too slow, whatever it was.
- **Habits and ignorance are tracked apart.** Each answer is counted once, as what it was. A slip
  starts the habit's retests over, and a miss starts the other kind over. Neither changes the other's
  step, and nobody is given a habit that they haven't shown.
- **Each row has its own progress.** Two rows share it only if their names and condition are the
  same, and then they're drilled as one. An answer changes no other row's progress, and no other
  person's. This needs names to have no tabs, which is checked whenever a row is made.
- **A habit is retested after longer gaps, and under time pressure.** Each gap is longer than the
  last, and than a missed name's at the same step, and each step's clock is shorter. A habit that's
  due is dealt first in an ordinary shift, with its own step's clock. In a rush it has the rush's,
  which is never longer. An answer is recorded as timed exactly when its ticket had a clock. A habit
  moves on only for a right, timed answer that comes a whole gap after the last answer for that row.
- **A shift deals what's waiting.** It goes on until it has had ten answers or nothing is ready, or
  until someone ends it. An open ticket can't be skipped within a shift. Ending the shift puts it back
  unscored, as does pausing a timed one.
- **A missed name is retested too.** It moves on one step for a right answer that comes after the
  step's whole gap. An early right answer doesn't put that off, but any other answer starts the wait
  over, even running out of time in a rush. A right first answer is checked a day later, and no name
  is settled by a first answer or a wrong one. A computer whose clock is wrong can't hold a retest of
  either kind off for more than its gap and a minute.
- **A name is read by the learner's own background.** They're drilled on all of their company's
  uncontradicted rows and the shared ones, and never on the other company's. The list of names to
  pick from always has the right answer and the old one.
- **A ticket settles its split.** It carries its row's condition, and rules out that of each of the
  name's branches that leads elsewhere, even a contradictory one, or an unreadable one as far as it
  could be made out. It leaves out only a condition that its own implies, or is the opposite of. It
  never rules out its own condition, or one that this implies. All of the company's drilled rows that
  match its subject and its detail, down to their punctuation, lead to one place. Making out an
  unreadable line, and telling from the wording what's implied or opposite, are only tested. Nothing
  checks that an example says what its ticket is about.
- **Contradictory rows are kept out.** Every row that contradicts another as they were read, in the
  sense below, is reported by its line, as is every unreadable one, and no other row is kept out. A
  disputed row is never dealt. Branches that each have an alternative of their own, combined names and
  a name that each company used its own way never count as contradictions. Parting a condition into
  its alternatives is only tested.
- **Progress files keep to the same rules.** Every row in a file is taken in, and nobody else's
  progress changes. A mistake at either computer stands until retests that came after it are passed.
  An answer elsewhere moves a habit only if it was a slip or a passed retest there, and a missed
  name likewise. The order of the files makes no difference to progress, and an old file undoes
  nothing. Retests that were passed elsewhere count if that computer had all the progress that's
  here. "Double every clock" is taken from a file only for someone who's new here.
- **No file carries a Guest's progress,** whether it's downloaded or added. A Guest who gives a name
  keeps all of their progress and their clock setting, and nobody else's changes. The name is refused
  exactly if it's blank, is "Guest", or belongs to someone from that company in this browser, and then
  nothing changes. That the desk and the file then go to the named person is only tested, as is one
  step in keeping Guests out of the spreadsheet, below.
- **Nobody is Ready too soon.** Someone is Ready exactly when they have rows to drill, and each is
  settled and has a clock test that's later than its latest slip and miss. Only a right, timed answer
  that leaves a name settled is such a test, and running out of time neither earns nor loses one. A
  mistake cancels every test that came before it or that its computer knew of. Only a new test makes
  up for that, in whatever order files are added. A rush deals due retests, then due reviews, then
  names that need their test, and then the rest.
- **A forecast comes true.** A name's forecast doesn't move while someone waits for its next ticket,
  answers that rightly, or is right in a rush. Those tickets come to an end, and the name is settled
  just when the forecast is reached. A person's forecast is that of their slowest name. That whole
  shifts and rushes then make them Ready at that very moment is only tested, on generated histories.
- **A status is the first that fits,** by the table above. Nobody is Stalled unless they had something
  to do 72 hours ago. Finding the moment at which the cutover day begins is only tested.
- **Nobody with a name drops out unannounced.** Whatever the table, each is either counted or listed as
  not counted, and never both. An edit that would drop their company has a warning for it. The number
  in the warning, and that *Team* and *Table* show all this, are only tested.
- **A company in the table is offered exactly if it has a row to drill.** Which company an unreadable
  line names is only tested.
- **A team list changes nobody's progress.** If there's room, everyone who's read from it is then here,
  and whoever is added was on it and has no progress. None has a name that's blank, too long or
  "Guest", or a company that wasn't found in the table. That every good line is read, and every other
  reported, is only tested, as is that setting a date changes no progress.
- **The spreadsheet reads back.** Whatever the names contain, it's the headings and then ten cells for
  each person it's given who isn't a Guest, with their name, company, status and five figures. No name
  or company begins as a formula does, and a time's cell is empty exactly when there's no such time.
  Making and saving the file never touches the browser's storage, where all progress is. That it's
  given the people whom *Team* shows, with its Guests still marked as such, is only tested. So are
  their order, the local times, the file's name, its byte order mark and its line endings.
- **A file is only said to be added after a save that the browser accepted.** That this save has the
  file's progress and reads back, and that a refused file changes nothing, are only tested.

The proofs stop here:

- Apart from that last rule, they're about the progress that the open page holds, and not about
  saving it.
- "Another person" means one with another name or company.
- They take a learner's company as given. That the page shows the companies that are offered, and
  passes on the one that was picked, is only tested.
- Those about files are for progress that the page wrote, and not for a file that was edited by
  hand. Which computer's mistake came after the other's is only as right as their clocks, and the
  proof about an old file is for a clock that hasn't been put back.
- Whatever the page records as an answer has the row, verdict and timing that a shift gave it. That
  rests on Stet's experimental model of pages, as do keeping Guests out of files and saying that one is
  added. That every answer does get recorded, for the person at the desk and with the right time, is
  only tested.
- A claim says nothing of a call that panics, as an answer would if its tally had reached 2³² − 1.
  Only a file that was edited by hand can bring that about. Nor can a clock test be earned after a
  mistake that's dated at the very end of time, some 18,000 years from now.

Everything else is only tested: reading the pasted text, deciding that two spellings are one name,
refiling progress that an earlier version saved, the wording of tickets and reports, the running
clock, the keys that come after it runs out, searching the list of names, saving, links, the map, the
totals, the days left, Team's order, passing each person's status and figures to *Team*, and all
that's drawn.
Generated tables are read back in each format, and followed from their text to their reports and
tickets, against a plain model. What a ticket rules out is checked against truth tables of its
conditions. The spreadsheet is compared with the screen for generated teams, across a change of
clocks. Page tests read the screens back, including with two tabs at once, with files between
browsers, in another time zone, on a phone's screen, with 1,000 rows and 300 people who have no
progress yet, and with files of 500 names until the browser is full.

## Decisions where the brief is silent

- Each row is read under the nearest headings above it, so several tables can be pasted together if
  they have one separator. A row with no headings above it is in the order shown above. It must always
  hold that headings never change how a line above them is read, once the separator has been guessed.
- The manager is asked to check a column that's left out, a quote that runs over other rows, and some
  cells that look cut in two, but those rows are still drilled. An unquoted comma is only noticed if
  it makes a cell too many, or is spaced unlike the line's other commas. A bar is only noticed if it
  makes a cell too many, or has a backslash before it.
- Two rows contradict each other if they send one company's old name to different places, and their
  conditions are the same, overlap, or one is blank. A blank means "always", so the rest of a split
  has to say "otherwise", or "else", "all other cases", "any other case" or the like. Both rows are
  kept out, and the name's other branches are still drilled.
- A condition is parted into alternatives at the word "or", with any comma or brackets beside it.
  Each loses an opening "it's" or "it is", and then "a", "an" or "the". Two conditions overlap if all
  of one's alternatives are among the other's, as with "it's a Mac" and "a Mac or an iPad".
- Names and conditions are the same if they differ only in case, spacing, the kind of quote or dash,
  or invisible characters. Accents and other punctuation count.
- Conditions are compared by their wording, and aren't understood. If one has all of another's words
  and more, as "a laptop on loan" has, it implies the broader one and wins. The broader one's ticket
  rules it out, and its own says nothing of the broader. "Not a Mac" doesn't have the word
  "Mac", and a condition that adds only a "not" is the other's opposite.
- A list of things, such as "a Mac on loan or an iPad", implies a condition only if each thing does,
  though they may share an ending, as in "a Mac or an iPad on loan". Any other "or" may join just two
  words, as in "a laptop that's lost or stolen", so there one narrower alternative is enough.
- A placeholder is "TBD", "TBC", "N/A", "?" or a dash (even "--"). It counts as blank in every column,
  and as one example among several. A line with one for its company, or for either name, is reported
  as unreadable, with the placeholder quoted. "NA" and "TBD Team" are names. A condition loses its
  "if" and its full stop first, so "if TBD" is blank too. Progress that was saved under such a
  condition stays with its row.
- An unreadable line is taken for a branch of any name that its other cells allow. With no old name,
  that's any split. If it has too many cells, each way of rejoining one cut cell is ruled out.
- The other company's old name is a miss and not a habit, since it was never right for this learner.
- Running out of time is neither a habit nor a miss. The same retest comes again after its gap.
- Leaving the page puts a timed ticket back, unscored. The drill trusts people not to peek.
- Progress stays with a row through edits to the table, unless its names or its condition change.
- When files are added, each of a row's two ladders comes from the computer that saw its latest
  mistake, going by the computers' own clocks. If both saw it, the one that has passed more retests
  wins, and a retest's gap is judged by the answers that its computer knew of. Tallies take the
  larger of the two, since the files may share answers. Mistakes that were saved before they had
  dates count as older than the rest, and among themselves the larger tally counts as the later.
- A person is a name of up to 40 characters and a company, and a browser has one Guest for each
  company. A name of one word is accepted, and one that can't be seen counts as blank.
- A link's table brings no warning of the companies that it drops, but *Team* lists their people.
- A date is an edit like any other until "Use this table" is pressed. A link replaces the sample
  without asking only while the sample has no date. Accepting a link that has no date clears one.
- A forecast is compared with cutover exactly, and shown without its seconds. So one of 00:00:30 on
  cutover day reads as midnight, and is Behind.
- Running out of time counts as an answer, for "Not started", "Stalled" and the last answer.
- A rush is what's needed next when no ticket is waiting, and a settled name isn't clock-tested.
- A company is in the table even if all of its lines are kept out. Its people can be listed, have their
  files added, and show under *Team*. It's offered in the drill whenever it has a row, even one that's
  for both. With no rows its people are Not started, and have no forecast or desk.
- A line with only one cell filled in is taken for a title, and names no company. One with a cell too
  many names the company that it would if its condition had been cut, or else its old name.
- In a team list, empty lines and columns after the second are left out, and headings are reported
  like any other bad line. A quote that's never closed is reported, and then nobody is added.
- The spreadsheet has the figures that are on the screen, which are worked out each second. Two people
  with one name and status keep the order that they have there.
- There are no accounts. Whoever uses a browser can see and change all that's in it.

## The code

site/src/rules has the rules and their claims, with no vars or views. site/src/state has what the
page keeps, and site/src/views has the screens, each with its styles and tests.

The page uses Stet's look, icons, avatar, data_table, code_view, uploads, combobox, tabs, dialog and
toasts. It leaves these:

- data_table's grid, since a manager's table comes as text, and problems are reported by line.
- data_table for those who aren't counted and for refused files, which are plain lists of names.
- uploads' list, since a refused file isn't being sent, and has no progress to show.
- csv's writer for people, which marks and quotes other cells than the spreadsheet's rules call for.
  Its plain writer does the quoting.
- shortcuts, since the only keys are the name field's and Enter, and any letter may begin a name.
- tooltips and relative_time. Hints are written out, and a wait has to count down by the second and
  come due at the same moment as the buttons do. A forecast is given to the minute.
