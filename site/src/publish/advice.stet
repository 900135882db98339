// Tells a dictionary's reader what may be done with a column, from all that the builder has noticed
// or been told. rules/snapshots.stet explains the rows that a snapshot mustn't be added over.
import ../rules/choices
import ../rules/questions { Question }
import ../table/datasets { Dataset }
import ../table/fields { Field }
import ./wording

pub fn on_column(dataset: Dataset, field: Field) -> Text {
  var sentences: List<Text?> = match field.role.kind {
    :category => ["Group or filter by it."]
    :date => ["Given to the {field.grain.noun}."]
    :count => ["May be added or averaged."]
    :snapshot => on_snapshot(dataset, field)
    :rate => on_rate(dataset, field)
    :other => ["Not for adding or averaging."]
  }

  sentences.push(describe_totals(field))
  sentences.filter_map(it => it).join(" ")
}

fn on_snapshot(dataset: Dataset, snapshot: Field) -> List<Text?> {
  categories = snapshot.repeated_for()
  opening: Text = if not categories.is_empty() {
    "Repeated for each {categories.join(" and ")}. Never add it across those, or across dates."
  } else if is_added_within_date(dataset, snapshot.name) {
    "May be added within one date, or averaged. Never add it across dates."
  } else {
    "Never add it across dates."
  }

  [
    opening,
    describe_overlap(dataset, [snapshot.name]),
    describe_level(snapshot),
    describe_times(dataset, [snapshot.name]),
  ]
}

// To combine a rate is to add its parts, so it has the cautions of any that's a snapshot.
fn on_rate(dataset: Dataset, rate: Field) -> List<Text?> {
  snapshots = dataset.snapshots_behind(rate.name)
  opening: List<Text?> = ["Never add or average it.", describe_formula(dataset, rate)]
  opening
    + [describe_overlap(dataset, snapshots)]
    + snapshots.map(name => never_add([name], (try dataset.field(name)).repeated_for()))
    + snapshots.map(name => describe_level(try dataset.field(name)))
    + [describe_times(dataset, snapshots)]
}

// Whether the builder can tell which rows have one date, and that they're different things.
fn is_added_within_date(dataset: Dataset, snapshot: Str) -> Bool {
  has_whole_dates = dataset.fields.any(it => it.is_whole_date())
  (has_whole_dates or not dataset.has_dates()) and not dataset.overlapping.has(snapshot)
}

fn describe_formula(dataset: Dataset, rate: Field) -> Text? {
  question = Question { measure: rate.name, summary: :combined }
  limit = match choices.summary_refusal(dataset, question, :combined) {
    none => ""
    some(:snapshot_in_rate(_, _)) => ", one date at a time"
    else => return none
  }

  formula = "{try rate.role.numerator} ÷ {try rate.role.denominator}"
  "Combine it as {formula} ({rate.role.per.label}){limit}."
}

fn describe_overlap(dataset: Dataset, snapshots: [Text]) -> Text? {
  names = snapshots.filter(name => dataset.overlapping.has(name))
  if names.is_empty() { return none }
  "Rows of one date may be the same thing, so don't add {names.join(" or ")} over them."
}

fn describe_level(snapshot: Field) -> Text? {
  if snapshot.role.level_of.is_empty() { return none }
  "Count {snapshot.name} only once for each {snapshot.role.level_of.join(" and ")}."
}

// The times that “across dates” leaves in doubt. It says enough of Date columns unless one divides
// another. A time that's only noticed in a column of another kind may be a fact about each thing,
// such as Opened on, and the builder adds across that if a Category tells the rows apart.
fn describe_times(dataset: Dataset, snapshots: [Text]) -> Text? {
  are_dates_divided = dataset.names_of(:date).size > 1
    and dataset.fields.any(it => it.divider_for_snapshots is not none)
  is_added = snapshots.all(name => is_added_within_date(dataset, name))
  times: List<Text> = dataset.fields.filter_map(field => {
    is_named = match field.role.kind {
      :date => are_dates_divided
      :category => field.is_time()
      else => field.role.is_called_time() or field.is_time() and not is_added
    }

    if is_named { field.name } else { none }
  })

  never_add(snapshots, times)
}

fn never_add(snapshots: [Text], columns: [Text]) -> Text? {
  if snapshots.is_empty() or columns.is_empty() { return none }
  "Never add {snapshots.join(" or ")} across {columns.join(" or ")}."
}

fn describe_totals(field: Field) -> Text? {
  if field.role.totals.is_empty() { return none }
  values = Set.of(field.cells)
  named = try wording.name_some(field.role.totals.filter(value => values.has(value)))
  "Leave out the total lines: {named}."
}
