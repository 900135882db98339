# Reviews

## 2027-01-09, of 353334b

### What I tried

All of it was on the built page, in Chromium.

- 3,600 generated headlines and bars, with filters, periods and comparisons, on tables full of gaps. Their
  figures, differences and counts of used rows all matched a separate model that I wrote.
- 3,500 random clicks and updates, with reloads between them. Nothing panicked, and no reload changed the
  page or its fields.
- Two tabs at once, Undo, drafts with 16-digit sums, a wrong table and then the right one, the same table
  twice over, odd names and markup in cells, and the years 1000 and 9999.
- A 2.9 MB table with 900 values to filter by, also at a phone's width. It took 9 s to build the page, 4 s
  to update it, and under half a second to change a filter.

I found no wrong sum once a table had been read correctly. Below, → stands for a tab.

### Bugs, worst first

**1. Two ditto marks still swallow a row, if a heading or another cell has two lines.** Start a new page
from this copy of a spreadsheet, whose last heading is wrapped:

    Ward→Contractor→"Repairs
    done"
    North→Acme→10
    South→"→20
    East→"→40
    West→Bolt→80

- Right: 4 rows and a total of 150, with South 20 and East 40, as it gives when the heading is on one line.
  Every block has to state exactly how many rows it used and omitted.
- It gave: a total of **130**, with **South 40** and no East, and “Used 3 of 3 rows. Omitted 0.” Nothing
  warned of it.
- The same happens with plain headings if North's contractor is a quoted cell of two lines, or if the table
  has a fourth column and its last line stops short of that.

**2. A table of tabs is split at its commas, if it ends with a note.** Open this file:

    Ward→Spending, $
    North→1,200
    South→2,300
    East→3,400
    Source: Finance Office, 2026

- Right: the columns Ward and “Spending, $”, and a total of 6,900 with the note's row omitted. That's how
  such a file is read when its note has no comma.
- It gave: the columns “Ward Spending” and “$”, a total of **2,926**, and bars such as “North 1” with 200.
  The odd names are the only sign of it.

**3. The dictionary tells readers of only one category that a snapshot is repeated for.** Take a table of
Month, Ward, Offense, Shift, Cases and Population. It has a row for each of two wards, two offenses and two
shifts, with 1,000 on all of North's and 4,000 on all of South's.

- Right: the dictionary warns against adding Population across Offense and across Shift. The builder knows
  of both, since it refuses a headline for Theft alone as “repeated for each “Shift””.
- It gave, in the exported page: “Repeated for each Offense. Never add it across those, or across dates.”
  A reader who follows that gets 10,000 people, and not 5,000.

**4. A dictionary stays broken after a slip is put right.** Build a page from the table in TICKET.md. Update
it with that table with Ward renamed District, and then with the original again.

- Right: every block works again. README.md says so of a column that comes back, “since the first paste may
  have been a slip”.
- It gave: the ranking works, but the dictionary is broken, with ““District” is no longer in the table”,
  though she never listed or confirmed District. After a wholly different table is pasted by mistake, each of
  its columns is listed as vanished, and the page can't be exported until she has dealt with them all.

**5. A filter that starts on an empty column later leaves out blanks.** Start from `Ward,Crew,N` with the rows
`A,,1` and `B,,2`, make Crew a Category, and filter the headline by it. Update with `A,,1`, `B,Red,2` and
`C,Blue,4`. Add Red, and pick “is not”.

- Right: 5, since “is not” keeps the rows where that cell is blank, and she picked only Red.
- It gave: **4**, under the title “N (not or Red)”.

### For the owner to decide

README.md allows these or doesn't mention them, but each can hurt. I saw them all.

- **A marked total that's respelled is added in.** North has 10 and South 20 a month, and “Citywide” is marked
  as a total. December's table spells its new line “City-wide”. The headline is 390 and not 360, and the trend
  ends at 60 and not 30. Neither is flagged, though a ranking by ward is.
- **A filter's value that's respelled only in new rows isn't flagged,** since the old rows still have it.
  With `2026-04,Eastside,20,…` added to TICKET.md's table, “Requests (not East)” goes from 90 to 110.
- **Any change to what a block shows clears a lost value's flag.** After East became Eastside, changing only
  a ranking's Places cleared it, and left Eastside at the top of “Requests by ward (not East)”.
- **A copied snapshot is missed if its category is given in two columns,** such as an offense's code and its
  name. Two wards of 1,000 and 4,000, with two offenses each, got a first page with a Population of 10,000.
- **A pivot table's “2025 Total” under Month is added in.** Twelve months of 10 and that line gave 240, with
  “Omitted 0”. A Date column's card has no way to mark it.
- **A year in two digits that's under 70 is in this century.** 6/15/68 is published as 15 Jun 2068.
- **A part of a year has no † if Year and Month are separate columns.** All of 2025 and three months of 2026
  are drawn as a fall from 120 to 30.
- **Shares are refused for a negative value that the filter leaves out.** Spend by Dept, where Dept is not
  Refunds, can't be a ring, though every row that it keeps is positive.
