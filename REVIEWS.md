# Reviews

## 2027-01-09, of 353334b

### What I tried

All of it was on the built page, in Chromium.

- 3,600 generated headlines and bars, with filters, periods and comparisons, on tables full of gaps. Their
  figures, differences and counts of used rows all matched a separate model that I wrote.
- 3,500 random clicks and updates, with reloads between them. Nothing panicked, and no reload changed the
  page or its fields.
- Two tabs at once, Undo, drafts with 16-digit sums, a wrong table and then the right one, the same table
  twice over, odd names and markup in cells, and the years 1000 and 9999.
- A 2.9 MB table with 900 values to filter by, also at a phone's width. It took 9 s to build the page, 4 s
  to update it, and under half a second to change a filter.

I found no wrong sum once a table had been read correctly. Below, → stands for a tab.

### Bugs, worst first

**1. Two ditto marks still swallow a row, if a heading or another cell has two lines.** Start a new page
from this copy of a spreadsheet, whose last heading is wrapped:

    Ward→Contractor→"Repairs
    done"
    North→Acme→10
    South→"→20
    East→"→40
    West→Bolt→80

- Right: 4 rows and a total of 150, with South 20 and East 40, as it gives when the heading is on one line.
  Every block has to state exactly how many rows it used and omitted.
- It gave: a total of **130**, with **South 40** and no East, and “Used 3 of 3 rows. Omitted 0.” Nothing
  warned of it.
- The same happens with plain headings if North's contractor is a quoted cell of two lines, or if the table
  has a fourth column and its last line stops short of that.

**2. A table of tabs is split at its commas, if it ends with a note.** Open this file:

    Ward→Spending, $
    North→1,200
    South→2,300
    East→3,400
    Source: Finance Office, 2026

- Right: the columns Ward and “Spending, $”, and a total of 6,900 with the note's row omitted. That's how
  such a file is read when its note has no comma.
- It gave: the columns “Ward Spending” and “$”, a total of **2,926**, and bars such as “North 1” with 200.
  The odd names are the only sign of it.

**3. The dictionary tells readers of only one category that a snapshot is repeated for.** Take a table of
Month, Ward, Offense, Shift, Cases and Population. It has a row for each of two wards, two offenses and two
shifts, with 1,000 on all of North's and 4,000 on all of South's.

- Right: the dictionary warns against adding Population across Offense and across Shift. The builder knows
  of both, since it refuses a headline for Theft alone as “repeated for each “Shift””.
- It gave, in the exported page: “Repeated for each Offense. Never add it across those, or across dates.”
  A reader who follows that gets 10,000 people, and not 5,000.

**4. A dictionary stays broken after a slip is put right.** Build a page from the table in TICKET.md. Update
it with that table with Ward renamed District, and then with the original again.

- Right: every block works again. README.md says so of a column that comes back, “since the first paste may
  have been a slip”.
- It gave: the ranking works, but the dictionary is broken, with ““District” is no longer in the table”,
  though she never listed or confirmed District. After a wholly different table is pasted by mistake, each of
  its columns is listed as vanished, and the page can't be exported until she has dealt with them all.

**5. A filter that starts on an empty column later leaves out blanks.** Start from `Ward,Crew,N` with the rows
`A,,1` and `B,,2`, make Crew a Category, and filter the headline by it. Update with `A,,1`, `B,Red,2` and
`C,Blue,4`. Add Red, and pick “is not”.

- Right: 5, since “is not” keeps the rows where that cell is blank, and she picked only Red.
- It gave: **4**, under the title “N (not or Red)”.

### For the owner to decide

README.md allows these or doesn't mention them, but each can hurt. I saw them all.

- **A marked total that's respelled is added in.** North has 10 and South 20 a month, and “Citywide” is marked
  as a total. December's table spells its new line “City-wide”. The headline is 390 and not 360, and the trend
  ends at 60 and not 30. Neither is flagged, though a ranking by ward is.
- **A filter's value that's respelled only in new rows isn't flagged,** since the old rows still have it.
  With `2026-04,Eastside,20,…` added to TICKET.md's table, “Requests (not East)” goes from 90 to 110.
- **Any change to what a block shows clears a lost value's flag.** After East became Eastside, changing only
  a ranking's Places cleared it, and left Eastside at the top of “Requests by ward (not East)”.
- **A copied snapshot is missed if its category is given in two columns,** such as an offense's code and its
  name. Two wards of 1,000 and 4,000, with two offenses each, got a first page with a Population of 10,000.
- **A pivot table's “2025 Total” under Month is added in.** Twelve months of 10 and that line gave 240, with
  “Omitted 0”. A Date column's card has no way to mark it.
- **A year in two digits that's under 70 is in this century.** 6/15/68 is published as 15 Jun 2068.
- **A part of a year has no † if Year and Month are separate columns.** All of 2025 and three months of 2026
  are drawn as a fall from 120 to 30.
- **Shares are refused for a negative value that the filter leaves out.** Spend by Dept, where Dept is not
  Refunds, can't be a ring, though every row that it keeps is positive.

## 2027-01-09, of 15b6049

The code is the same as in the review above, so its bugs and gaps stand, and aren't repeated here.

### What I tried

All of it was on the built page, in Chromium, where that review hadn't looked.

- 1,500 generated trends and rings, with every summary, step, period and start of the year. Their points and
  counts of used rows all matched a separate model that I wrote.
- 300 tables of odd cells, each then updated, and 60 of those saved as drafts and reopened. Nothing panicked,
  and no draft changed.
- What clears a flag, tables with two columns of dates, a dictionary's advice against the builder's own
  refusals, and other spellings of CSV.
- Typing beside long trends and 3 MB tables, and the exported file at a desktop's width and a phone's.

### Bugs, worst first

**1. Editing a block's title clears the warning about its caption, and the other way round.** Start from
`Month,Requests` with 100 in each month from 2026-01 to 2026-11. Title the first headline “Requests to
November”, and caption it “Residents have made 1,100 requests this year.” Update with December's 100 added,
which flags it: “The figures have changed since you wrote its caption.” Change only the title, to “Requests
to December”.

- Right: it's still flagged, since the caption is the same and she hasn't pressed “Looks right”.
- It gave: no flag, and an exported page with **1,200** over “Residents have made **1,100** requests”.
- With the title “1,100 requests” and the caption “To November.”, the flag names only the caption. Rewriting
  that clears it, so she's never asked about the title.

**2. The dictionary tells readers to add a snapshot that the builder refuses to add.** Build a page from this,
and export it:

    Year,Term,School,Enrollment
    2026,Spring,Elm,300
    2026,Fall,Elm,310
    2026,Spring,Oak,500
    2026,Fall,Oak,520

- Right: a warning against adding Enrollment across Term. The builder knows that Term is a time, and refuses
  every summary of Enrollment for it. For a time that the editor ticks herself, such as Round, the dictionary
  does say “Never add Enrollment across Round.”
- It gave: “**May be added within one date**, or averaged. Never add it across dates.” Year is the only Date,
  and Term says “Group or filter by it.” A reader who follows that gets 1,630 pupils, for schools of about 830.
- The same advice is given for `Month,Ward,Cases,Population` with two rows for each ward in one month, where
  the builder refuses Population as maybe “the same thing counted twice”.

**3. A year's total is labeled with one day, if another column of dates comes first.** Start from
`Published,Month,Requests`, with the rows `2027-01-05,2026-01,10` to `2027-01-05,2026-12,10`.

- Right: 120 for “Jan 2026 to Dec 2026”, as the trend on the same page says, and as the headline does if
  the two columns are swapped.
- It gave, in the exported page: “Requests, **5 Jan 2027**, 120”. The block has no **Dated by** to correct it.

**4. Typing a caption takes over a minute beside a long trend by day.** Start from `Date,Visits` with a row
for each day of 20 years, which is 110 KB. Give the trend one point for each day, and type a caption of 81
characters.

- Right: the page keeps up with her typing, since no figure changes.
- It gave: **98 s**, or 1.2 s for each key. Ten years took 49 s, and five took 25 s. With the 20 years, each
  key in another block's caption took 0.9 s too.

**5. A long headline is split across two lines, between its digits.** Start from `Department,Spend,Staff` with
the rows `Parks,"$234,567,890",120` and `Schools,"$1,000,000,000",4500`, and open the exported page.

- Right: $1,234,567,890, on one line.
- It gave: **“$1,234,567,8”**, with **“90”** under it, at widths of both 1,400 and 390 pixels. A total of
  $768,221,667.97 is split too.

**6. Changing the month that the year starts in can clear a flag.** Start from `Month,Requests` with 100 in
each month from 2025-01 to 2026-06, and make the first headline “Year to date”. Update with July's 100 added
and 2026-01 changed to 900, which flags it: “It has gone from 600 to 1,500.” Start the year in February.

- Right: it's still flagged. README.md says that this change “clears no flag”.
- It gave: 600, with no flag.

### For the owner to decide

README.md allows these or doesn't mention them, but each can hurt. I saw them all.

- **A population by zip code is added once for each offense.** “Zip code” is guessed to be Other, and then the
  copies aren't noticed. Two codes of 1,000 and 4,000, with two offenses each, got a first page with 10,000.
  The same table by Ward rightly gets no such headline.
- **One mistyped cell hides a copied snapshot.** With two such wards, three offenses and one 4,001, the first
  page had a Population of 15,001.
- **A spreadsheet's sum line with no label is added in, and can't be marked.** Rows of 10, 20 and 30 and the
  line `,,60` gave a headline of 120, with “Omitted 0”.
- **A snapshot is dated by “Opened on”, and not by “As of”.** Three branches with 10, 20 and 5 staff, all as of
  one day, got a first page with a Staff of 5, which is the newest branch's. It does say that it omitted two rows.
- **A table is pasted onto the end of a cancelled one.** The box keeps its text after Cancel, with the cursor at
  the end, and a second line of headings is taken for a row. Eleven months of 100 and then twelve give 2,300.
- **Quarters or years that are written as their first day are taken for months.** With 2024-01-01, 2024-04-01
  and so on to 2025-10-01, “Last full year” is 2024, and 2025 is marked as unfinished. A whole year's permits
  under 2025-01-01 are published as “Jan 2025”.
- **Rounding can say something false.** 19,993 tests passed of 20,000 is “100.0%”. Costs per trip of $12.49 and
  $0.55 are ranked as “$12.5” and “$0.6”.
- **A month that's filled in late raises no flag.** A trend that lacked March gained it with 9, among months of
  100, and nothing asked her to look.
