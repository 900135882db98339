# Preface

Preface builds the page that introduces an open dataset. It knows which of a table's columns may be
added, averaged or neither, so it offers only the summaries and charts that the table can support,
and says why it refuses the others. It runs in the browser, and the table never leaves it.

It's written in Stet, whose pages are experimental. It has been tried only in Chromium.

    stet run --watch    # serves it at http://127.0.0.1:8080
    stet test           # the page tests need Chromium
    stet test --scripts # also runs the largest tables
    stet prove
    stet release        # writes the site to site/dist

## Limits that the owner has accepted

All but the last can put a wrong figure on a page, with little or no warning.

- **Numbers are read as in English.** Even in a file with semicolons, 1.200 is read as 1.2.
- **2010-11 is a month.** So fiscal years from 2000-01 to 2011-12 are taken for months.
- **Readings a minute apart are different dates.** If two car parks are read a minute apart, “Latest
  date” uses only the second, and says that it omitted the first.
- **A comparison checks only which months have rows.** A part of a month, or a ward that's missing from
  it, goes unnoticed.
- **A filter doesn't pick one time.** A snapshot by Year and Term is refused even for Fall alone, as one
  by Year and Month is. Paste only that term's rows.

## Using it

A first visit opens on an example, with a link that brings in its next month.

1. **Paste a table** from a spreadsheet, or open a CSV file, and start a new page.
2. Under **Columns**, confirm what each one is. A rate's numerator and denominator are found by
   trying divisions, and checked against the table's own figures.
3. Under **Page**, add and arrange headlines, rankings, trends and dictionaries, and give them filters,
   periods and comparisons. **Table** shows what the selected block did with each row.
4. **Export** downloads one HTML file, with no scripts.
5. Next month, paste the new table and choose **Update this page**. Reassign the broken blocks, look
   at the flagged ones, and export again.

The browser keeps one page, with Undo. To keep several, save each one's draft to a file.

| Kind | Total | Average | Latest date | Combined rate |
|-|-|-|-|-|
| Count | yes | by row | yes | |
| Snapshot | only if the table has no dates | over the dates | yes | |
| Rate | never | never | yes | unless that would add a snapshot across dates |
| Category, date, other | never | never | | |

Shares are offered only for sums with nothing negative in them, and a running total only for counts.

A snapshot is added over two rows of one date, or of a table with no dates, only if they're plainly
different things:

- they differ in a Category that doesn't hold dates, or
- they differ in an Other column, such as an id, and in no column that holds dates, however that one
  is marked.

A difference in a count, a snapshot or a rate doesn't tell rows apart. A block that would add any other
pair is refused, with the numbers of two such rows. Rows that the block omits don't matter, whether
they're filtered out, outside its period, from an earlier date or outside a ranking's places.

### A dictionary's advice on a snapshot

It names each column that the snapshot mustn't be added across, whether the builder noticed that or was
told:

- every category that it's repeated for, every Category that's a time, and every column that the editor has
  called a time,
- the Date columns, if there are several and one is divided, as Year is by Month, and
- a time that's noticed in a column of another kind, unless the snapshot can be added within a date.

If two rows of one date aren't plainly different things, or agree in all that the snapshot is a level of,
the advice warns that rows may be the same thing. Total lines and rows with no value don't count. It doesn't
then say that the snapshot may be added, and nor does it if the table has times but no column gives a whole
date. A rate that's made from a snapshot has the same cautions.

### Ditto marks

In a table of tabs, a quote that's alone between tabs or line ends is a ditto mark, and loses no row. It's
kept as it is, and doesn't stand for the cell above. A quoted cell of two lines is still one cell.

Some text can be read in two ways, and **the wrong one can lose or add a row with no warning:**

- Two quotes that are each alone are always ditto marks. So a quoted cell that both starts and ends with a
  line break is split.
- One that's alone is the end of a quoted cell if the other end isn't, the cell doesn't have both a tab and
  a line break, and the line's length allows it. So a ditto mark that ends a short line is joined to a `12"`
  that starts the next, if both lines together are no longer than the headings.
- If every line has the same number of tabs, each line is a row. Otherwise two quotes that aren't alone, as
  in `"Big oak` and a later `12"`, are the ends of one cell.

### A sum line with no label

The last row is a total line, which every block omits, if both of these hold:

- Its Date, Category and Other cells are all blank, and those of the row above it aren't all blank.
- In at least one Count or Snapshot column, its number isn't zero, and is exactly the sum of that column's
  other numbers. There have to be two or more of those, leaving out total lines.

**Any other unlabeled sum is still added in,** such as a rounded one, a subtotal, or one with a note under
it. A real last row that fits the rule is omitted, and has no value to unmark, so it needs a name.

### Filters

A headline, a ranking or a trend can have one filter, on one Category. The editor picks “is” or “is not”,
and one or more of the column's values. The last value can be removed only by choosing no filter.

- “Is” keeps the rows that have any of those values. “Is not” keeps all the others, including those where
  that cell is blank. The rest are omitted as “outside the filter”, and total lines as they always are.
- Summaries, charts, periods and comparisons work on all the kept rows together.
- The block's method names every chosen value, and says whether it's kept or left out. So does the
  builder's own title, which shortens a list of over three.

A filter can be undone, is kept in the browser and in drafts, and carries over to next month's table and
to a reassigned column. An old draft's filter opens as “is” with its one value. A value that's new is left
out by “is”, and kept by “is not”. A chosen value that the old table had and the new one hasn't stays
chosen. It may have been respelled, so its block is flagged, naming it, unless that's broken anyway.

### Periods

A headline, a ranking or a trend covers all dates, or is limited by a Date column to the last 1 to 120
calendar months, the year to date or the last full year. The page has one setting for the month that its
year starts in, at first January, which is under **Title and introduction**. A trend's years and quarters
stay calendar ones.

- Periods are reckoned from the table's date, and never the clock's. That's the end of the column's
  latest day, month, quarter or year, ignoring total lines, whatever the block's filter or blank cells.
  The first two periods end there, and the last full year ends there or before.
- The block names its period, with a footnote if the table starts after the period's first month. Other
  rows are omitted as “outside the period”. Summaries work within it, and a running total starts with it.
- A period allows no summary that the table above refuses.
- A period is refused if it would cut through one of the column's quarters or years. So is any period on
  a column of months, quarters or years that another time column divides, as Month divides Year.

### Comparing with a year earlier

A headline or bars, with a period of at most 12 months, can be compared with the same dates a year
earlier. If the period ends on a month's last day, so does the earlier one.

- The earlier figure has the same summary, filter, † marks and refusals. Bars are ranked and placed by
  their current figures alone.
- The difference is up, down or unchanged, by the exact values. It has a percentage if the earlier figure
  is above zero. A rate has only the difference, in points if it's a percentage.
- A figure is compared only if both sides have a value and use rows from the same months of the year.
  For a total of rows, where an empty month may be a true zero, the whole table's months in the two
  periods must match instead. Otherwise it stands alone and says why, which doesn't stop an export.
- A comparison's rows count as used. The block says how many they are, and **Table** tells them apart.

Periods, comparisons and the year's start can be undone, are kept in the browser and in drafts, and carry
over. A period moves with the new table. If its column vanishes, the block is broken until that's
reassigned, and keeps its period. A trend isn't flagged for points that the move alone dropped or
changed, and a changed comparison counts as changed figures under the editor's title or caption.

### Her own title and caption

When a block's figures change under the editor's own title or caption, its flag names each one that she
hasn't changed since. It stays until she has changed or emptied each, pressed “Looks right”, or changed
what the block shows. It outlasts a reload, a saved draft and another paste, unless that brings back the
very figures that the words were written for. Words that she changes while the block is broken count as
changed. A block that was flagged in an old draft is still flagged.

### Three settings under Columns

The builder's guesses miss a line called “Citywide”, a ward's population on rows that each have an id,
and a time such as Round (First, Second). **It adds all of those until the editor corrects it.**

- **Totals.** She can mark any value of a Category as a total, and unmark any value that the builder
  took for one. A row with a marked value is a total line, which every block omits.
- **What a snapshot is a level of.** She picks one or more Category or Other columns. Two rows of one
  date that agree in all of them are the same thing, and a block is refused if it would add such a pair
  in one figure, in either part of a rate, or in the whole of its shares. This only adds refusals.
- **Whether a column is a time,** for any that isn't a Date. One that she calls a time is treated as a
  recognized one, and no snapshot is added across it, whatever its kind. One that she says isn't is a
  fact about each thing, which neither dates the table nor divides a date. A snapshot is still added
  over two rows that differ in it only if they differ in a Category that's neither a time nor such a
  fact. Going back to the builder's guess clears this setting.

They can be undone, are kept in the browser and in drafts, and carry over to next month's table. If a
column that one depends on vanishes, the Page screen lists it until she reassigns it or clears the
setting. Until then, these blocks are broken:

| The vanished column | Breaks |
|-|-|
| has a value that's marked as a total | every block |
| is one that a snapshot is a level of | those that use that snapshot |
| was called a time | those that use any snapshot |
| only has an unmarked value, or was said not to be a time | none |

## The rules, and what's proved

The proofs start from a table whose cells have already been read, and end at the exact values that a
block draws. They're about calls that don't panic. Every rule below relies on these four jobs, which are
**only tested**:

- **Reading** the pasted text into rows, numbers, currencies and dates. A row that's lost or misread here
  is wrong in every figure, and in every count of rows.
- **Guessing** each column's kind, which rows are total lines, whether the table has dates and which
  columns hold them, whether one time divides another, and whether a snapshot is copied across a category.
  The rules hold for what the builder has noticed or been told, and not for what it has missed.
- **Showing** the answers: rounding, titles and all other words, footnotes and † marks, the charts'
  pictures, a dictionary's advice and ranges, and the HTML.
- **Editing and saving:** what the editor's fields offer and do, a new page's first blocks, Undo, and
  keeping or opening drafts.

What's said under each rule is proved, unless it's called only tested.

### Figures

- **A rate is combined from its numerator and denominator.** It's the sum of the one over the sum of the
  other, from the same rows, times its scale. Only counts and snapshots are ever added up.
- **Every other figure is the summary that was asked for.** A total, or a figure at the latest date, is its
  rows' sum. An average is that sum over the number of rows. For a snapshot in a table with dates, it's
  over the number of different dates instead.
- **A chart's points are its figures.** A ranking is in order, to the millionth, and bars show as many of
  the first figures as they have places for. Each point of a running total is the sum of the rows up to
  it. A ring has no negative slice, and its “N others” is the sum of the figures after the sixth. Its
  slices add up to the sum of the rows that were used, and a share is its slice over that. Breaking ties,
  and a trend's order in time, are only tested.

### Snapshots

These hold for a snapshot by itself, and for one that's part of a rate.

- **A snapshot is never added across dates.** In a table with dates, each figure comes from one date, or is
  an average over dates. It's never drawn as a running total. At the latest date, all of a ranking's
  figures have the same date, and so does the whole of a ring.
- **Within a date, it's added only over plainly different things,** as “Using it” defines them. So no figure
  has two rows of one date that are the same, or that differ only in numbers and in columns of dates. A
  table with no dates counts as one date.
- **If it's copied across a category, it's used for one of that category's values at a time,** unless the
  editor says that it isn't a copy. A filter never brings two of those values into one figure or ring.
- **It's never added twice for the thing that it's a level of, or across a column that the editor has called
  a time.** That holds in each figure, and in the whole of a ring. A table with such a time counts as
  having dates. What she allows by saying that a column isn't a time is only tested.

### Rows

- **Every block's used and omitted rows add up to the table's.** In a headline, a ranking or a trend, each
  row is either counted once as used, or listed as omitted for a reason that's true of it. Which of several
  true reasons is given is only tested.
- **A figure has every row that it should, and no other.** A row is in the figure for its own category or
  dates just when it isn't a total line, is in the period, passes the filter and has every cell that the
  block needs. With “Latest date” it also has to be from that date, and in a ranking its category has to
  have a place. The only other rows that count as used are those of a comparison that's made.
- **A row that's marked as a total is in no figure.** Every block, even a dictionary, lists it as omitted.
  Unmarking, and which other rows a dictionary omits, are only tested.
- **No row that a filter leaves out is in a figure or its comparison.** Each of their rows has one of the
  chosen values for “is”, and none of them for “is not”.
- **No figure uses a row from outside its period.** The period is the one that was asked for, reckoned from
  the table's date, and it cuts no quarter or year that the column is given in. A period allows nothing
  that the columns refuse for all dates. That it gets the page's setting for the year's start is only
  tested.
- **A comparison is of the same months a year apart, and shares no row with its figure.** Only a headline
  or bars, over at most 12 months, are compared. The earlier figure is the same category's, by the same
  rules, with the period put back a year. It's compared just when both sides have a value and their months
  match. For a total of rows, the table's months have to match instead, and no earlier rows is a zero. The
  difference and its percentage are only tested.

### Next month's table

- **An update changes no block's question, and no column's role or settings.** It takes no column off a
  dictionary, and leaves each new column waiting to be confirmed. Asking again about a column that has
  changed is only tested.
- **A vanished column breaks its blocks until they're reassigned,** and so does a rate's vanished part.
  After a reassignment, its blocks name the replacement, no block or rate names the old column, and the
  other blocks ask what they did before. Filters keep their values, and “is” or “is not”. That the blocks
  change in no other way, which role the replacement gets and when that confirms it are only tested.
- **A setting isn't dropped when its column vanishes.** A headline, a ranking or a trend that depends on it
  is broken, and so is a dictionary if the column had marked totals. The replacement gets the old column's
  marks and its setting as a time, unless the editor has said otherwise of it. Levels that named the old
  column name the new. Which level a snapshot's replacement gets, and the other broken dictionaries, are
  only tested. A mark is for one exact spelling: a total that's respelled is added in, and may raise no flag.
- **A block is flagged if its filter has a value that the old table had, and no row of the new one has.**
  That outlasts further updates and a reassignment, and applies to any block that isn't broken. A value
  that's respelled in only some rows doesn't raise this flag.
- **A block is flagged if its title or its caption is the one that was noted for other figures,** and isn't
  blank. That holds for each, whatever the editor has done with the other. Noting them when a table is pasted
  or an old draft is opened, listing the figures to compare, and which of the two the flag names are only
  tested.
- **A block is flagged if it uses fewer rows than were noted for it.** Noting that number when a table is
  pasted is only tested. So are all the other flags, clearing any flag, and not raising one without cause.
- **A page is exported just when it needs no attention:** it has blocks, none is broken or flagged, and no
  column is waiting to be confirmed. The editor downloads nothing else but a draft, by a proof that rests
  on Stet's experimental model of a page.

### It doesn't keep those rules by refusing everything

Unless a setting that it depends on has lost its column, a headline is accepted for:

- a count's total,
- the combined rate of two counts, and
- a snapshot at the latest date, if no other time divides that date and the snapshot isn't copied across a
  category.

Whatever is accepted as a headline with no filter is accepted with one, as bars, and as a line or columns by
an undivided date that's fine enough. Whatever is accepted for all dates is accepted with any period, by an
undivided column of days or months that has a date in it.

An accepted block is shown if any of its figures has a value. The one exception is a block with a snapshot,
which is refused if it or its comparison has two rows that the rules on snapshots keep apart. That shares,
running totals, averages and rates made from a snapshot are accepted is only tested.

It's also proved that no table is read with over 3,000,000 cells.

### What the tests do

Anything that isn't called proved above is only tested. Headlines, rankings and trends, with their
filters, periods and comparisons, are checked against a plain model, from the pasted text to the points
and the omitted rows, on generated tables full of gaps, some of which end in an unlabeled sum. The
refusals for two rows and the search for copied snapshots have models too, and a dictionary's advice is
checked against the builder's own refusals. Generated cases also try the spellings of dates and times,
awkward cells, ditto marks, mixed currencies, subtotals, what next month's table may change, edits to a
title and a caption between pastes, a filter's values that come and go, and revisions to a trend whose
period has moved. The scripts in test/ take the longest and the widest tables, and those with the most
cells, through the built page, and measure numbers of every length in it and in the exported file.

## Choices where the brief was silent

- A new table replaces the old one, and columns are matched by their exact names. If a later table
  brings a vanished column back, its blocks work again, since the first paste may have been a slip.
- A column has to be confirmed again if it looks like another kind, changes its currency or its way of
  writing dates, or is a rate whose formula gives the table's own figure less often than it did. A
  replacement takes the old column's role, and has to be confirmed if its cells cast doubt on that.
- A replacement gets the old column's settings even if it's been confirmed. Where the editor has said
  otherwise of the replacement itself, that stands.
- A dictionary uses a snapshot if it lists it, or a rate that's made from it, since its advice on those
  follows the settings.
- A block is flagged if it omits more faulty rows or uses fewer rows, if a headline moves by over a
  quarter, if a ranking's leader or names change, if a trend's past is revised or dropped, or if
  figures change under the editor's own title or caption. “Looks right”, or changing what the block
  shows, clears the flag. A trend's last point may change unflagged if its period has gained a later
  date, so a revision to its earlier rows then goes unnoticed.
- A filter starts as “is”, with its column's first value. On another column it keeps “is” or “is not”, and
  the values that this one has too, or else takes its first. If the old column has vanished and the new
  one has any of them, it keeps them all. Values are named in the order that they were picked.
- A filter's lost value stays flagged through further tables, until it comes back or the flag is cleared.
  A block that was broken, before or by that table, is flagged once it's mended. A value is in the table
  if any row has it, even a total line or a row outside the block's period.
- A block has one date column, under **Dated by**, for its period, its trend and its latest date.
- A period that starts or ends inside a quarter or a year is refused even if the table has no row for
  that one. For a period, a time divides a column whatever its kind, unless she says that it isn't a time.
- A trend's quarter or year that its period cuts short has a †, if it's a total.
- When a trend's period moves, only the months that both periods have are checked for revisions. It's
  still flagged if it uses fewer rows, as the year to date does when a new year starts.
- Changing the month that the year starts in clears no flag, and raises none on a block that was ready.
- Picking all dates, or over 12 months, turns a comparison off. Shares are refused until it's off.
- A category that has rows only a year earlier gets no bar. Earlier rows that could have been used, but
  whose figure stands alone or isn't shown, are omitted as “from a year earlier but not compared”. Two of
  those that may be the same thing refuse nothing.
- A difference that would round to zero is given as “less than” its last place, such as 0.1 points.
- “Latest date” is the last one with a usable row. A ranking compares every category at that date.
- A row that says “Total” in its first column, a category or a date is taken for a total line. So is
  “North Total”, if that column also has “North”. The editor can unmark those values, and can mark any
  other value of a Category, such as “Citywide”, though not a blank. A mark holds even if its column is
  then given another kind.
- A snapshot that seems to be copied across a category, such as a ward's population on the row of each
  offense, isn't added across it. That's a guess from the values, and the editor can overrule it. A
  filter on that category allows it only if all the rows that it keeps, at any date, have one value there.
  A blank counts as a value, and total lines don't count.
- A snapshot is refused if rows of one date differ in a second column of dates. If that's the rest of
  the date, as with Year and Month, put the whole date in one column. If it's a fact about each
  thing, such as Opened on, mark it Other, say that it isn't a time, and keep the column that names the
  things as a Category. Don't do either to Month: one branch's January could then be added to another's
  February.
- Two cells differ if their text does, so a blank differs from a name, and “north” from “North”.
- In a table with no dates, a snapshot's average by row adds the rows first, so it's refused for the
  same pairs as its total.
- Numbers are read as in English (1,234.5), to six decimal places. A cell such as “12,5” is unreadable,
  but “1.234” is taken as a little over one. Time zones in cells are ignored.
- A column's currency is its commonest sign ($, €, £ or ¥), or on a tie the first of those to appear.
  A cell with another sign is unreadable, and one with no sign is taken to be in that currency. The
  editor can give such a column a word as its unit, but not another sign.
- A headline's number stays whole on one line, at any width from 320 pixels. It's made smaller only if it
  would be about as wide as its block, and a unit that's a word may go on the next line. A ranking's numbers
  are fitted in the same way. One in a sentence, or under “Show the figures”, is still split if it's wider
  than a whole line.
- A table can have 3 MB, 100 columns and 3,000,000 cells, which is its rows times its columns, since a
  short line is filled out with blanks. At that size, one of 110,000 rows took about six seconds to
  paste and open, and one of 50 categories and 49 snapshots about twelve. The most rows, 1.5 million,
  took three seconds and 1 GB of memory. A table of over 150,000 lines isn't shown in the paste box.
- A page that was saved with more cells than that gives the limit, and can be updated with a smaller
  table. A draft file with more is refused.

## The code

| In site/src | |
|-|-|
| table/ | Reads text into columns, numbers and dates, guesses each column's kind, finds rows that may be the same thing (doubles.stet) and the snapshots that have such rows (overlaps.stet), and moves and clears settings |
| rules/ | Decides what may be asked (plans.stet), and works out the answers (figures.stet). row_rules.stet says which rows they have to use. periods.stet gives a period's dates, and comparisons.stet finds the figures from a year earlier. sums.stet and losses.stet refuse what the settings rule out |
| publish/ | Turns answers into words, charts and HTML, and reviews them against last month's |
| editor/ | The state and the views. No other folder has either |
| example/ | The first visit's page and its two tables |

The preview and the exported file are drawn by the same functions, and share site/published.css.

The editor uses Stet's look, data_table, sortable, undo, uploads, icons, dialog, tabs, toasts, tooltips,
shortcuts and combobox. Some parts that might have fitted were left:

- The dictionary is a plain table and not a data_table, since the exported file has no scripts.
- The three panes aren't extra/panes, since they have to become one column on a phone.
- A block's columns are picked with the browser's own select and checkboxes, and not with combobox or
  menus, since the lists are short and plain.
