// Describes each column: what it holds, and what a reader may do with it.
import ../rules/choices
import ../rules/questions { Question }
import ../table/datasets { Dataset }
import ../table/fields { Field }
import ../table/roles { Kind }
import ./wording

// `gaps` is empty if every cell could be read.
pub data Entry { name: Text, kind: Kind, usage: Text, values: Text, gaps: Text }

pub fn entry_for(dataset: Dataset, field: Field) -> Entry {
  rows =
    List.filled_by(dataset.row_count, row => row).filter(row => not dataset.total_lines.has(row))
  Entry {
    name: field.name,
    kind: field.role.kind,
    usage: ([usage_of(dataset, field)] + cautions_for(dataset, field)).join(" "),
    values: describe_values(dataset, field, rows) else "No values",
    gaps: describe_gaps(field, rows),
  }
}

fn usage_of(dataset: Dataset, field: Field) -> Text {
  match field.role.kind {
    :category => "Group or filter by it."
    :date => "Given to the {field.grain.noun}."
    :count => "May be added or averaged."
    :snapshot if not copied_across(field).is_empty() => "Repeated for each {copied_across(field).join(" and ")}. Never add it across those, or across dates."
    :snapshot if is_added_within_date(dataset, field.name) =>
      "May be added within one date, or averaged. Never add it across dates."
    :snapshot => "Never add it across dates."
    :rate => "Never add or average it.{describe_formula(dataset, field) else ""}"
    :other => "Not for adding or averaging."
  }
}

fn copied_across(snapshot: Field) -> List<Text> {
  if snapshot.role.is_equal_by_chance { [] } else { snapshot.repeated_for }
}

// Whether the builder can tell which rows have one date, and that they're different things.
fn is_added_within_date(dataset: Dataset, snapshot: Str) -> Bool {
  has_whole_dates = dataset.fields.any(it => it.is_whole_date())
  (has_whole_dates or not dataset.has_dates()) and not dataset.overlapping.has(snapshot)
}

// What the builder has noticed or been told. To combine a rate is to add its parts, so it has their
// cautions too.
fn cautions_for(dataset: Dataset, field: Field) -> List<Text> {
  snapshots = dataset.snapshots_behind(field.name)
  levels = snapshots.map(name => describe_level(try dataset.field(name)))
  copies = if field.role.kind != :rate {
    []
  } else {
    snapshots.map(name => never_add([name], copied_across(try dataset.field(name))))
  }

  times = never_add(snapshots, times_to_name(dataset, snapshots))
  cautions: List<Text?> =
    [describe_overlap(dataset, snapshots)] + copies + levels + [times, describe_totals(field)]
  cautions.filter_map(it => it)
}

fn describe_overlap(dataset: Dataset, snapshots: [Text]) -> Text? {
  names = snapshots.filter(name => dataset.overlapping.has(name))
  if names.is_empty() { return none }
  "Rows of one date may be the same thing, so don't add {names.join(" or ")} over them."
}

// The times that “across dates” leaves in doubt. It says enough of Date columns unless one divides
// another. A time that's only noticed in a column of another kind may be a fact about each thing,
// such as Opened on, and the builder adds across that if a Category tells the rows apart.
fn times_to_name(dataset: Dataset, snapshots: [Text]) -> List<Text> {
  are_dates_divided = dataset.names_of(:date).size > 1
    and dataset.fields.any(it => it.divider_for_snapshots is not none)
  is_added = snapshots.all(name => is_added_within_date(dataset, name))
  dataset.fields.filter_map(field => {
    is_named = match field.role.kind {
      :date => are_dates_divided
      :category => field.is_time()
      else => field.role.is_called_time() or field.is_time() and not is_added
    }

    if is_named { field.name } else { none }
  })
}

fn never_add(snapshots: [Text], columns: [Text]) -> Text? {
  if snapshots.is_empty() or columns.is_empty() { return none }
  "Never add {snapshots.join(" or ")} across {columns.join(" or ")}."
}

fn describe_level(snapshot: Field) -> Text? {
  if snapshot.role.level_of.is_empty() { return none }
  "Count {snapshot.name} only once for each {snapshot.role.level_of.join(" and ")}."
}

fn describe_totals(field: Field) -> Text? {
  if field.role.totals.is_empty() { return none }
  values = Set.of(field.cells)
  named = try wording.name_some(field.role.totals.filter(value => values.has(value)))
  "Leave out the total lines: {named}."
}

fn describe_formula(dataset: Dataset, rate: Field) -> Text? {
  question = Question { measure: rate.name, summary: :combined }
  limit = match choices.summary_refusal(dataset, question, :combined) {
    none => ""
    some(:snapshot_in_rate(_, _)) => ", one date at a time"
    else => return none
  }

  formula = "{try rate.role.numerator} ÷ {try rate.role.denominator}"
  " Combine it as {formula} ({rate.role.per.label}){limit}."
}

fn describe_values(dataset: Dataset, field: Field, rows: [Int]) -> Text? {
  match field.role.kind {
    :date => wording.date_range(field, rows.filter_map(row => field.date(row)))
    :category | :other => wording.name_some(dataset.values_of(field))
    :count | :snapshot | :rate => {
      readable = rows.filter_map(row => field.amount(row).map(amount => (amount, row)))
      (least, most) = (try readable.min(), try readable.max())
      (low, high) = (tidy(field.cells[least.1]), tidy(field.cells[most.1]))
      if least.0 == most.0 { low } else { "{low} to {high}" }
    }
  }
}

// A plain whole number gets commas, and any other stays as the table writes it.
fn tidy(cell: Str) -> Text { cell.to_int()?.with_commas() else cell }

fn describe_gaps(field: Field, rows: [Int]) -> Text {
  blank = rows.count(row => field.cells[row].is_empty())
  unreadable = rows.count(row => field.is_unreadable(row))
  counts = [(blank, "blank"), (unreadable, "unreadable")].filter(((count, _)) => count > 0)
  counts.map(((count, word)) => "{count.with_commas()} {word}").join(", ")
}
