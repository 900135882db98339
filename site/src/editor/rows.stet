// The screen that shows the table itself, and what the selected block did with each row.
import fields
import extra/data_table { DataTable }
import ../publish/reports { Report }
import ./outline
import ./place
import ./work

const for_comparison = "Used for the comparison"

// The table's columns aren't known until it's pasted, so their cells are looked up by the row's
// number, and `words` joins them for the search.
data Line { number: Int, use: Text, words: Text }
Line is fields.Fields

pub view Rows() {
  live report: Report? = if place.selected is some(block)
      and work.outcomes.get(block.id) is some(:shown(it)) {
    it
  } else {
    none
  }

  live lines = read_lines(@report)
  live columns = list_columns(@report is not none)
  live table = data_table.table(@lines, line => "{line.number}", @columns)

  <main class="sheet rows">
    <header>
      <hgroup>
        <h1>
          "{work.table.row_count.with_noun("row", "rows")} and {work.table.columns.size.with_noun("column", "columns")}"
        </h1>
        if place.selected is some(block) and @report is some(shown) {
          <p><b>{outline.name_of(block)}</b>": {shown.tally()}"</p>
        } else {
          <p>"Pick a block on the page to see here which rows it uses."</p>
        }
      </hgroup>
    </header>
    <DataTable table={@table} label="Rows">
      view cell(line, field) { <Cell line={line} field={field}/> }
    </DataTable>
  </main>
}

view Cell(line: Line, field: Str) {
  if field.to_int() is some(at) {
    column = work.dataset.fields.get(at) else return
    cell = column.cells.get(line.number - 1) else return
    if column.is_unreadable(line.number - 1) {
      <mark title="Can't be read as a {column.role.kind.name}">{cell}</mark>
    } else {
      {cell}
    }
  } else if field == "use" {
    <span
      class="badge"
      class.success={line.use == "Used"}
      class.primary={line.use == for_comparison}
    >
      {line.use}
    </span>
  } else {
    <span class="muted">{line.number}</span>
  }
}

fn list_columns(has_use: Bool) -> List<data_table.Column> {
  var columns = List<data_table.Column>()
  columns.push(data_table.column("number", "Row", also_shows: ["words"]))
  if has_use {
    columns.push(data_table.column("use", "In this block", filter: true))
  }

  for at, field in work.dataset.fields {
    numeric = field.role.kind is :count | :snapshot | :rate
    columns.push(data_table.column("{at}", field.name, numeric: numeric, has_data: false))
  }

  columns
}

fn read_lines(report: Report?) -> List<Line> {
  var lines = List.filled_by(work.table.row_count, row => Line {
    number: row + 1,
    use: "Used",
    words: work.table.columns.map(column => column.cells[row]).join(" "),
  })

  for number in report?.changes?.numbers else [] { lines[number - 1].use = for_comparison }
  for rows in report?.omitted else [] {
    for number in rows.numbers { lines[number - 1].use = "Omitted: {rows.omission.label()}" }
  }

  lines
}
