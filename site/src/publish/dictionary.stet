// Describes each column: what it holds, and what a reader may do with it.
import ../table/datasets { Dataset }
import ../table/fields { Field }
import ../table/roles { Kind }
import ./advice
import ./wording

// `gaps` is empty if every cell could be read.
pub data Entry { name: Text, kind: Kind, usage: Text, values: Text, gaps: Text }

pub fn entry_for(dataset: Dataset, field: Field) -> Entry {
  rows =
    List.filled_by(dataset.row_count, row => row).filter(row => not dataset.total_lines.has(row))
  Entry {
    name: field.name,
    kind: field.role.kind,
    usage: advice.on_column(dataset, field),
    values: describe_values(dataset, field, rows) else "No values",
    gaps: describe_gaps(field, rows),
  }
}

fn describe_values(dataset: Dataset, field: Field, rows: [Int]) -> Text? {
  match field.role.kind {
    :date => wording.date_range(field, rows.filter_map(row => field.date(row)))
    :category | :other => wording.name_some(dataset.values_of(field))
    :count | :snapshot | :rate => {
      readable = rows.filter_map(row => field.amount(row).map(amount => (amount, row)))
      (least, most) = (try readable.min(), try readable.max())
      (low, high) = (tidy(field.cells[least.1]), tidy(field.cells[most.1]))
      if least.0 == most.0 { low } else { "{low} to {high}" }
    }
  }
}

// A plain whole number gets commas, and any other stays as the table writes it.
fn tidy(cell: Str) -> Text { cell.to_int()?.with_commas() else cell }

fn describe_gaps(field: Field, rows: [Int]) -> Text {
  blank = rows.count(row => field.cells[row].is_empty())
  unreadable = rows.count(row => field.is_unreadable(row))
  counts = [(blank, "blank"), (unreadable, "unreadable")].filter(((count, _)) => count > 0)
  counts.map(((count, word)) => "{count.with_commas()} {word}").join(", ")
}
