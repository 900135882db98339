# Preface

Preface builds the page that introduces an open dataset. It's for an editor in a city's open data office, who
pastes in a table, arranges headlines, rankings, trends and a dictionary of its columns, and exports them as
one HTML file. When she pastes next month's table, it shows her which of those blocks need attention.

It knows which columns may be added, averaged or neither. So it offers only the summaries and charts that the
table can support, and says why it refuses the others. It runs in the browser, and the table never leaves it.

## Starting it

With Stet installed, run this in the project's folder, and open http://127.0.0.1:8080.

    stet run --watch

A first visit opens on an example, with a link that brings in its next month. Stet's pages are experimental,
and Preface has been tried only in Chromium.

## Your first page

1. Press **Paste a table**, paste these five lines, and press **Start a new page**. If you have already
   changed the example, it asks first, so press **Replace it**.

   ```
   Month,Ward,Requests,Fixed,Fixed rate,Population
   2026-01,North,10,9,90%,1000
   2026-01,South,90,45,50%,4000
   2026-02,North,20,18,90%,1100
   2026-02,South,80,40,50%,4100
   ```

2. The **Columns** screen shows what the builder takes each column for. Month is a Date, Ward is a Category,
   and Requests and Fixed are Counts. Fixed rate is a Rate, made of Fixed ÷ Requests. Population is a
   Snapshot, which is a level on a date. Those are all right, so press **Confirm all and build the page**.

3. The **Page** screen now has three headlines, a trend, a ranking and a dictionary.

   - Requests is **200**, the sum of the four rows. The ranking gives South 170 of those, and North 30.
   - Fixed rate is **56.0%**, which is 112 fixed out of 200. An average of the four rates would say 70%.
   - Population is **5,200**, for February alone. It says “Used 2 of 4 rows. Omitted 2 from an earlier date.”

4. Pick **Population** in the list on the left. In the panel on the right, **Total** is refused, since adding
   January to February would count the same people twice. **See the rows** shows what the block did with each
   row, and **Page** takes you back.

5. Pick **Title and introduction**, type `Street repairs` under **Page title**, and press **Export**. The
   browser downloads street-repairs.html, which has no scripts and is ready to publish.

### Next month

6. This table adds March, and calls its last column Residents. Press **Paste a table**, paste all of it, and
   this time press **Update this page**.

   ```
   Month,Ward,Requests,Fixed,Fixed rate,Residents
   2026-01,North,10,9,90%,1000
   2026-01,South,90,45,50%,4000
   2026-02,North,20,18,90%,1100
   2026-02,South,80,40,50%,4100
   2026-03,North,40,32,80%,1200
   2026-03,South,60,36,60%,4200
   ```

7. Requests is now **300**, and Fixed rate is **60.0%**. The Population headline and the dictionary are
   *broken*, since their column has vanished. The list above the page offers Residents in its place, so press
   **Reassign**. Both blocks come back, and Residents is **5,400**.

8. The Requests headline is *flagged*, with “It has gone from 200 to 300.” A page can't be exported while a
   block is broken or flagged. A third month explains this rise, so press **Looks right**, and then **Export**.

The browser keeps one page, with Undo. To keep several, save each to a file with **Save the draft**, the disk
icon in the top bar. Before you publish a real table, read the [known limits](#known-limits).

## What is proved, and what is only tested

A rule that's proved holds for every table. One that's only tested has held for the tables that were tried.
These are the main things that are proved:

- A rate is combined from its numerator and denominator, and a snapshot is never added across dates.
- Each figure is the summary that was asked for, of just the rows that belong in it.
- Every block's used and omitted rows add up to the table's.
- A vanished column breaks its blocks until they're reassigned.
- No page is exported while a block is broken or flagged, or a column is waiting to be confirmed.

The proofs start from a table whose cells have already been read, and end at the exact values that a block
draws. They say nothing of a calculation that panics, which is to stop with an error. They all rely on these
four jobs, which are **only tested**:

- The builder **reads** the pasted text into rows, numbers, currencies and dates. A row that's lost or misread
  here is wrong in every figure, and in every count of rows.
- It **guesses** each column's kind, which rows are total lines, which columns are times, whether one time
  divides another, and whether a snapshot is repeated for a category. The rules hold for what it has noticed
  or been told, and not for what it has missed.
- It **shows** the answers. That includes rounding, titles and all other words, footnotes and † marks, the
  charts' pictures, a dictionary's advice and ranges, and the HTML.
- It lets the editor **edit and save**. That includes what its fields offer and do, a new page's first blocks,
  Undo, and keeping or opening drafts.

Most flags are only tested too. [The rules in detail](#the-rules-in-detail) mark each thing that's proved.

## Known limits

The owner has accepted the five that are marked so.

### These can put a wrong figure on a page, with little or no warning

When a table is read:

- **Numbers are read as in English** (accepted). Even in a file with semicolons, 1.200 is read as 1.2. Write
  it as 1200.
- **2010-11 is a month** (accepted), so fiscal years from 2000-01 to 2011-12 are taken for months. Write each
  as one year.
- **A year in two digits that's under 70 is in this century,** so 6/15/68 is in 2068. Write all four digits.
- **Quarters or years that are written as their first day are taken for months,** which mislabels them and can
  put “Last full year” a year early. Write them as Q1 2025 or 2025.
- **A table of tabs can be split at its commas if it ends with a note,** such as “Source: Finance Office,
  2026”. Its columns then have odd names. Leave the note out.
- **Stray quotes in a table of tabs can lose or add a row,** in the three cases under
  [Ditto marks](#ditto-marks). Check the number of rows that the paste box gives.
- **The paste box keeps its text after Cancel,** so the next table is pasted onto the end of it, and both are
  added up. Empty the box first.

When a table has totals:

- **A total with a name such as “Citywide” is added in** until it's marked under Columns.
- **A marked total that's respelled is added in,** and may raise no flag. Mark the new spelling too.
- **A pivot table's “2025 Total” in a Date column is added in,** and can't be marked there. Remove that line.
- **A sum with no label is added in if it's rounded, is a subtotal or has a note under it.** Label it “Total”.
- **A real last row with no label is omitted if it happens to be the sum of the others.** Give it a name.

When a table has snapshots:

- **A repeated snapshot can be missed, and added once for each row.** That happens if each row has an id, if
  a category is given by both a code and a name, if the place is an Other column such as Zip code, or if one
  cell is mistyped. Say under Columns what it's a level of, and then filter the blocks that are refused.
- **A time such as Round (First, Second) is missed,** and snapshots are added across it. Tick under Columns
  that it's a time.
- **Readings a minute apart are different dates** (accepted). If two car parks are read a minute apart,
  “Latest date” uses only the second, and says that it omitted the first. Give both the same time.
- **A snapshot may be dated by “Opened on”, and not by “As of”,** so that it shows only the newest branch.
  Mark Opened on as Other, and pick As of under each block's **Dated by**.

When a block is filtered, compared or shown:

- **A filter's value that's respelled in only some rows isn't flagged,** so “is not East” lets in a new
  Eastside. Add the new spelling to the filter.
- **Any change to what a block shows clears the flag for a filter's lost value,** even a change to its Places.
  Mend the filter first.
- **A filter that starts on an empty column has a blank as its value,** so “is not” later leaves out blanks.
  Once it has another value, remove the one that says only “(no rows)”.
- **A comparison checks only which months have rows** (accepted). A part of a month, or a ward that's missing
  from it, goes unnoticed, so check that both periods are complete.
- **A trend isn't flagged for a month that's filled in late,** or for a revision to a last point that's still
  filling up. Look over each trend after an update.
- **A part of a year has no † if Year and Month are separate columns,** so it looks like a fall. Put the whole
  date in one column.
- **A total is labeled by the first Date column,** so a year's total may carry the day that it was published.
  Mark such a column as Other.
- **Rounding can say something false.** 19,993 of 20,000 is “100.0%”, and $0.55 beside $12.49 is ranked as
  “$0.6”. No setting changes that, but a caption can give the exact figure.

### These refuse something, or get in the way

- **A filter doesn't pick one time** (accepted). A snapshot by Year and Term is refused even for Fall alone,
  as one by Year and Month is. Paste only that term's rows.
- **Shares are refused for a negative value, even one that the filter leaves out.** Use bars, or paste the
  table without those rows.
- **A dictionary stays broken over a mistaken table's columns after the right table is pasted.** Untick them
  under **Columns to list**. To avoid it, undo the mistaken update before pasting again.
- **Typing is slow beside a long trend by day.** With 20 years of days, each key took about a second. Write
  the words first, and pick one point for each day last.
- **A very long number is split** if it's in a sentence or under “Show the figures”, and is wider than a line.
- **A table can have 3 MB, 100 columns and 3,000,000 cells,** counting its rows times its columns. At that
  size, one of 110,000 rows took about six seconds to paste and open, and one of 50 categories and 49
  snapshots about twelve. The most rows, 1.5 million, took three seconds and 1 GB of memory.

## The rules in detail

A point that begins with **Proved** is proved, apart from what it calls only tested. Everything else here is
only tested.

### Reading a table

- A table is pasted from a spreadsheet, or opened from a CSV file. A short line is filled out with blanks. A
  table of over 150,000 lines isn't shown in the paste box.
- Numbers such as 1,234.5 are read to six decimal places, and a cell such as “12,5” is unreadable. Time zones
  in cells are ignored.
- A column's currency is its commonest sign ($, €, £ or ¥), or on a tie the first of those to appear. A cell
  with another sign is unreadable, and one with no sign is taken to be in that currency. The editor can give
  such a column a word as its unit, but not another sign.
- Two cells differ if their text does, so a blank differs from a name, and “north” from “North”.
- **Proved:** no table is read with over 3,000,000 cells.

#### Ditto marks

In a table of tabs, a quote that's alone between tabs or line ends is a ditto mark, and loses no row. It's
kept as it is, and doesn't stand for the cell above. A quoted cell of two lines is still one cell.

If every line has the same number of tabs, each line is a row. Otherwise, two quotes that could be the ends of
one cell are read by how many of them are alone:

- If both are, they're ditto marks. So a quoted cell that both starts and ends with a line break is split.
- If one is, they're the ends of a cell, so long as it doesn't have both a tab and a line break, and the
  line's length allows it. So a ditto mark that ends a short line is joined to a `12"` that starts the next,
  if both lines together are no longer than the headings.
- If neither is, as in `"Big oak` and a later `12"`, they're the ends of one cell.

### Summaries and charts

| Kind | Total | Average | Latest date | Combined rate |
|-|-|-|-|-|
| Count | yes | by row | yes | |
| Snapshot | only if the table has no dates | over the dates | yes | |
| Rate | never | never | yes | unless that would add a snapshot across dates |
| Category, Date, Other | never | never | | |

- A rate's numerator and denominator are found by trying divisions, and checked against the table's own figures.
- “Latest date” is the last one with a usable row. A ranking compares every category at that date.
- Shares are offered only for sums with nothing negative in them, and a running total only for counts.
- A headline's number stays whole on one line, at any width from 320 pixels. It's made smaller only if it
  would be about as wide as its block, and a unit that's a word may go on the next line. A ranking's numbers
  are fitted in the same way.
- **Proved:** a rate is the sum of its numerator over the sum of its denominator, from the same rows, times
  its scale. Only counts and snapshots are ever added up.
- **Proved:** any other total, or figure at the latest date, is its rows' sum. An average is that sum over the
  number of rows. For a snapshot in a table with dates, it's over the number of different dates instead.
- **Proved:** a chart's points are its figures. A ranking is in order, to the millionth, and bars show as many
  of the first figures as they have places for. Each point of a running total is the sum of the rows up to it.
  A ring of shares has no negative slice, and its “N others” is the sum of the figures after the sixth. Its
  slices add up to the sum of the rows that were used, and a share is its slice over that. Breaking ties, and
  a trend's order in time, are only tested.
- **Proved:** the builder doesn't keep its rules by refusing everything. Unless a setting that it depends on
  has lost its column, a headline is accepted for a count's total, and for the combined rate of two counts. So
  is a snapshot at the latest date, if no other time divides that date and the snapshot doesn't seem to be
  repeated. Whatever is accepted as a headline with no filter is accepted with one, and as bars. If it isn't
  compared, it's also accepted as a line or columns by an undivided date that's fine enough. That shares,
  running totals, averages and rates made from a snapshot are accepted is only tested.
- **Proved:** an accepted block is shown if any of its figures has a value, unless it or its comparison has
  two rows that the rules on snapshots keep apart.

### Rows and total lines

A total line adds up other rows, so every block omits it.

- A row that says “Total” in its first column, a Category or a Date is taken for one. So is “North Total”, if
  that column also has “North”.
- Under Columns, the editor can unmark those values, and can mark any other value of a Category, though not a
  blank. A mark is for one exact spelling, and holds even if its column is then given another kind.
- The last row is one too, if it has no label and is a sum. It has no label if its Date, Category and Other
  cells are all blank, and those of the row above it aren't. It's a sum if, in at least one Count or Snapshot
  column, its number isn't zero and is exactly the sum of that column's other numbers. There have to be two or
  more of those, leaving out total lines.
- **Proved:** a row that's marked as a total is in no figure, and every block, even a dictionary, lists it as
  omitted. Unmarking, and which other rows a dictionary omits, are only tested.
- **Proved:** every block's used and omitted rows add up to the table's. In a headline, a ranking or a trend,
  each row is either counted once as used, or listed as omitted for a reason that's true of it. Which of
  several true reasons is given is only tested.
- **Proved:** a row is in the figure for its own category or dates just when it isn't a total line, is in the
  period, passes the filter and has every cell that the block needs. With “Latest date” it also has to be from
  that date, and in a ranking its category has to have a place. The only other rows that count as used are
  those of a comparison that's made.

### Times

A *time* is a column that says when a row applies. Every Date is one, and a column of any other kind is if it
looks like one. A table *has dates* if it has a time. A time *divides* a Date if rows of one date differ in it,
as Month divides Year.

Under Columns, the editor can say whether any column but a Date is a time. One that she calls a time is treated
as a recognized one. One that she says isn't is a *fact* about each thing, which neither dates the table nor
divides a date. Going back to the builder's guess clears this setting.

### Snapshots

These rules hold for a snapshot by itself, and for one that's part of a rate. A table with no dates counts as
one date.

- **Proved:** a snapshot is never added across dates. In a table with dates, each figure comes from one date,
  or is an average over dates. It's never drawn as a running total. At the latest date, all of a ranking's
  figures have the same date, and so does the whole of a ring.
- It's refused if another Date, or a Category that's a time, divides its date. If that's the rest of the date,
  as with Year and Month, put the whole date in one column. If it's a fact about each thing, such as Opened on,
  mark it Other, say that it isn't a time, and keep the column that names the things as a Category. Don't do
  either to Month, since one branch's January could then be added to another's February.
- **Proved:** within a date, it's added only over rows that are *plainly different things*. Two rows are if
  they differ in a Category that's neither a time nor a fact. They also are if they differ in an Other column,
  such as an id, and in no time or fact. A difference in a count, a snapshot or a rate doesn't tell them apart.
  What the editor allows by saying that a column isn't a time is only tested.
- A snapshot may be *repeated* for a category, as a ward's population is on the row of each offense. That's a
  guess from the values, and the editor can overrule it. A filter on that category allows the snapshot only if
  all the rows that it keeps, at any date, have one value there. A blank counts as a value, and total lines
  don't count.
- **Proved:** unless she has overruled that guess, the snapshot is used for one of that category's values at a
  time. A filter never brings two of them into one figure or ring.
- Under Columns, she can pick the Category or Other columns that a snapshot is a *level of*. Two rows of one
  date that agree in all of them are the *same thing*. This only adds refusals.
- **Proved:** no figure or ring adds a snapshot twice for the same thing, or across a column of any kind that
  she has called a time. A table with such a time counts as having dates.
- A block that would add two rows that mustn't be added is refused, with their numbers. Rows that it omits
  don't matter, whether they're filtered out, outside its period, from an earlier date or outside its places.
- In a table with no dates, a snapshot's average by row adds the rows first, so it's refused for the same
  pairs as its total.

#### A dictionary's advice on a snapshot

It names each column that the snapshot mustn't be added across, whether the builder noticed that or was told:

- every category that it's repeated for, every Category that's a time, and every column that the editor has
  called a time,
- the Date columns, if there are several and one is divided, and
- a time that's noticed in a column of another kind, unless the snapshot can be added within a date.

If two rows of one date aren't plainly different things, or agree in all that the snapshot is a level of, the
advice warns that rows may be the same thing. Total lines and rows with no value don't count. It doesn't then
say that the snapshot may be added, and nor does it if the table has times but no column gives a whole date. A
rate that's made from a snapshot has the same cautions.

### Filters

A headline, a ranking or a trend can have one filter, on one Category. The editor picks “is” or “is not”, and
one or more of the column's values. The last value can be removed only by choosing no filter.

- **Proved:** every row in a figure or its comparison has one of the chosen values for “is”, and none of them
  for “is not”.
- So “is not” keeps the rows where that cell is blank. Summaries, charts, periods and comparisons work on all
  the kept rows together. The rest are omitted as “outside the filter”, and total lines as they always are.
- The block's method names every chosen value, in the order that they were picked, and says whether it's kept
  or left out. So does the builder's own title, which shortens a list of over three.
- A filter starts as “is”, with its column's first value. On another column it keeps “is” or “is not”, and the
  values that this one has too, or else takes its first. If the old column has vanished and the new one has
  any of them, it keeps them all.
- **Proved:** a filter keeps its values, and “is” or “is not”, through an update and a reassignment. So a
  value that's new is left out by “is”, and kept by “is not”.
- **Proved:** a block that isn't broken is flagged if its filter has a value that the old table had, and no
  row of the new one has. That outlasts further updates and a reassignment.
- The flag names that value, since it may have been respelled, and stays until the value comes back or the
  flag is cleared. A block that was broken, before or by that table, is flagged once it's mended. A value is
  in the table if any row has it, even a total line or a row outside the block's period.

### Periods

A headline, a ranking or a trend covers all dates, or is limited to the last 1 to 120 calendar months, the year
to date or the last full year. It has one Date column, under **Dated by**, for its period, its trend and its
latest date. The page has one setting for the month that its year starts in, at first January, which is under
**Title and introduction**. A trend's years and quarters stay calendar ones.

- Periods are reckoned from the table's date, and never the clock's. That's the end of the column's latest day,
  month, quarter or year, ignoring total lines, whatever the block's filter or blank cells. The first two
  periods end there, and the last full year ends there or before.
- **Proved:** the period is the one that was asked for, reckoned in that way, and no figure uses a row from
  outside it. That it gets the page's setting for the year's start is only tested.
- The block names its period, with a footnote if the table starts after the period's first month. Other rows
  are omitted as “outside the period”. Summaries work within it, and a running total starts with it. A trend's
  quarter or year that it cuts short has a †, if it's a total.
- **Proved:** a period is refused if it would cut through a quarter or a year that its column is given in,
  even one that has no rows.
- So is any period on a column of months, quarters or years that a time of any kind divides.
- **Proved:** a period allows nothing that the columns refuse for all dates. Whatever they accept is accepted
  with any period, by an undivided column of days or months that has a date in it.
- A period moves with a new table. If its column vanishes, the block keeps its period while it's broken.
- When a trend's period moves, only the months that both periods have are checked for revisions, so it isn't
  flagged for points that the move alone dropped or changed. It's still flagged if it uses fewer rows, as the
  year to date does when a new year starts.

### Comparing with a year earlier

- **Proved:** only a headline or bars, with a period of at most 12 months, are compared. The earlier figure is
  the same category's, by the same rules, with the period put back a year, and the two share no row.
- If the period ends on a month's last day, so does the earlier one. The earlier figure has † marks and
  refusals as any other does. Bars are ranked and placed by their current figures alone, so a category that
  has rows only a year earlier gets no bar.
- **Proved:** a figure is compared just when both sides have a value and use rows from the same months of the
  year. For a total of rows, the whole table's months in the two periods have to match instead, and no earlier
  rows is a zero.
- Otherwise it stands alone and says why, which doesn't stop an export.
- The difference is up, down or unchanged, by the exact values. It has a percentage if the earlier figure is
  above zero. A rate has only the difference, in points if it's a percentage. One that would round to zero is
  given as “less than” its last place, such as 0.1 points.
- The block says how many of its used rows are the comparison's, and **Table** tells them apart. Earlier rows
  that could have been used, but whose figure stands alone or isn't shown, are omitted as “from a year earlier
  but not compared”. Two of those that may be the same thing refuse nothing.
- Picking all dates, or over 12 months, turns a comparison off. Shares are refused until it's off.

### Next month's table

A new table replaces the old one, and columns are matched by their exact names.

- **Proved:** an update changes no block's question, and no column's role or settings. It takes no column off
  a dictionary, and leaves each new column waiting to be confirmed.
- A dictionary that listed every column gains the new ones.
- A column has to be confirmed again if it looks like another kind, changes its currency or its way of writing
  dates, or is a rate whose formula gives the table's own figure less often than it did.
- **Proved:** a vanished column breaks its blocks until they're reassigned, and so does a rate's vanished part.
  After a reassignment, its blocks name the replacement, no block or rate names the old column, and the other
  blocks ask what they did before. That the blocks change in no other way is only tested.
- A replacement takes the old column's role, and has to be confirmed if its cells cast doubt on that.
- If a later table brings a vanished column back, its blocks work again, since the first paste may have been a
  slip. A dictionary that gained that paste's columns is the exception, and stays broken over those.

A column's marked totals, its setting as a time, and what a snapshot is a level of are its *settings*. If a
column that one depends on vanishes, the Page screen lists it until the editor reassigns it or clears the
setting. Until then, these blocks are broken:

| The vanished column | Breaks |
|-|-|
| has a value that's marked as a total | every block |
| is one that a snapshot is a level of | those that use that snapshot |
| was called a time | those that use any snapshot |
| only has an unmarked value, or was said not to be a time | none |

- A dictionary uses a snapshot if it lists it, or a rate that's made from it, since its advice on those follows
  the settings.
- **Proved:** those headlines, rankings and trends are broken, and so is a dictionary if the column had marked
  totals. The other broken dictionaries are only tested.
- **Proved:** a replacement gets the old column's marks and its setting as a time, even if it's been confirmed,
  unless the editor has said otherwise of it. Levels that named the old column name the new.
- A snapshot's replacement gets its level too, unless it has one of its own.

### Flags and exporting

After an update, a block is flagged if it omits more faulty rows, if a headline moves by over a quarter, if a
ranking's leader or names change, or if a trend's past is revised or dropped. A trend's last point may change
unflagged if its period has gained a later date. [Filters](#filters) have a flag of their own.

- **Proved:** a block is flagged if it uses fewer rows than were noted for it. Noting that number when a table
  is pasted is only tested.
- **Proved:** a block is flagged if its title or its caption is the one that was noted for other figures, and
  isn't blank. That holds for each, whatever the editor has done with the other. Noting them when a table is
  pasted or an old draft is opened, and listing the figures to compare, are only tested.
- That flag names each of the two that she hasn't changed or emptied since. Words that she changes while the
  block is broken count as changed, and a changed comparison counts as changed figures. The flag outlasts a
  reload, a saved draft and another paste, unless that brings back the very figures that the words were
  written for.
- “Looks right” clears a block's flags. So does changing what it shows, unless it was broken.
- Changing the month that the year starts in raises no flag on a block that was ready. A flagged block's new
  figures are still compared with those from before the update. That can add a notice, and it can clear the
  flag, if the figure comes back within bounds.
- **Proved:** a page is exported just when it has blocks, none is broken or flagged, and no column is waiting
  to be confirmed. The builder downloads nothing else but a draft, by a proof that rests on Stet's experimental
  model of a page.

### Saving

- Filters, periods, comparisons, the year's start and the columns' settings can all be undone, are kept in the
  browser and in drafts, and carry over to next month's table.
- Old drafts still open. A filter from when it had one value opens as “is” with that value, and a block that
  was flagged is still flagged.
- A page that was saved with too many cells gives the limit, and can be updated with a smaller table. A draft
  file with too many is refused.

## For the programmer

    stet test           # the page tests need Chromium
    stet test --scripts # also runs the largest tables
    stet prove
    stet release        # writes the site to site/dist

### The code

A table goes through the folders of site/src in this order.

| Folder | Files | What they do |
|-|-|-|
| table/ | tables, dittos | Split the pasted text into columns |
| | roles, guesses, hints, settings | Say what each column is, guess that, and move and clear settings |
| | fields, amounts, dates | Read one column's cells |
| | datasets, totals, dividers | Put the columns together, and find the total lines and the divided dates |
| | repeats, pairs, overlaps | Find the rows that a snapshot mustn't be added over |
| rules/ | questions, periods, refusals | Say what a block can ask, and why it may be refused |
| | plans, readings, figures, comparisons | Take a question to its plan, its rows, its figures and a year earlier's |
| | snapshots, losses | Refuse the wrong rows of a snapshot, and a setting that has lost its column |
| | choices | Pick suitable summaries, and keep them suitable |
| | drafts, baselines, updates | Hold the saved page, and carry it over to a new table |
| publish/ | reports, series, changes, numbers, wording | Turn answers into points and words |
| | dictionary, advice | Describe each column |
| | review, notices, tails | Flag what has changed since last month |
| | blocks, ranking_chart, trend_chart, axes, document | Draw the HTML |
| editor/ | work, place and the views | Hold all the state, and the views that app.stet puts together |
| example/ | example | Has the first visit's page and its two tables |

Each file whose name ends in `_rules` has the spec functions that code is proved against, and nothing that
runs. The top of rules/snapshots.stet says how the checks on a snapshot's rows differ, and the top of
publish/review.stet gives the life of a flag. The preview and the exported file are drawn by the same
functions, and share site/published.css.

The editor uses Stet's look, data_table, sortable, undo, uploads, icons, dialog, tabs, toasts, tooltips,
shortcuts and combobox. Some parts that might have fitted were left:

- The dictionary is a plain table and not a data_table, since the exported file has no scripts.
- The three panes aren't extra/panes, since they have to become one column on a phone.
- A block's columns are picked with the browser's own select and checkboxes, and not with combobox or menus,
  since the lists are short and plain.

### The tests

Headlines, rankings and trends, with their filters, periods and comparisons, are checked against a plain model,
from the pasted text to the points and the omitted rows. Its generated tables are full of gaps, and some end in
an unlabeled sum. The refusals for two rows and the search for repeated snapshots have models too, and a
dictionary's advice is checked against the builder's own refusals.

Generated cases also try the spellings of dates and times, awkward cells, ditto marks, mixed currencies,
subtotals, what next month's table may change, edits to a title and a caption between pastes, a filter's values
that come and go, and revisions to a trend whose period has moved. The scripts in test/ take the longest and the
widest tables, and those with the most cells, through the built page, and measure numbers of every length in it
and in the exported file.

Shared tables are in samples.tests, and shared helpers in the helpers.tests of editor/ and publish/. Drafts from
earlier releases are in editor/old_drafts.tests. editor/first_page.tests follows “Your first page”, so change
the two together.
