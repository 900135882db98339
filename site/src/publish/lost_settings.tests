// Whichever columns next month's table renames, no block goes on without a setting that governs it.
import ../rules/drafts { Content, Draft }
import ../rules/questions { Question }
import ../rules/updates
import ../table/datasets
import ../table/tables { Table }
import ./reports
import ./review

const first_names: List<Text> = ["Year", "Ward", "Site", "Round", "Crimes", "Population", "Rate"]
const later_names: List<Text> = ["Year", "District", "Place", "Wave", "Crimes", "Residents", "Rate"]

fn table_of(names: [Text]) -> Table {
  rows = "2026,North,A,First,1,100,1%\n2026,South,B,First,6,300,2%\n2026,City,C,First,7,400,1.75%"
  tables.read_table("{names.join(",")}\n{rows}") catch _ { panic("the table can be read") }
}

// Crimes uses no snapshot, and the other two blocks use Population.
fn draft_with(has_mark: Bool, has_level: Bool, has_time: Bool) -> Draft {
  var draft = Draft { ..Draft.start(table_of(first_names)), unconfirmed: [] }
  if has_mark { draft.roles["Ward"].totals = ["City"] }
  if has_level { draft.roles["Population"].level_of = ["Site"] }
  if has_time { draft.roles["Round"].is_time = true }
  draft.add(:question(Question { measure: "Crimes", summary: :total }))
  draft.add(:question(Question { measure: "Rate", summary: :latest, date: "Year" }))
  draft.add(:dictionary(["Crimes"]))
  draft.add(:dictionary(["Population"]))
  draft
}

fn rows_used(draft: Draft, table: Table) -> List<Int?> {
  dataset = datasets.read_dataset(table, draft.roles)
  draft.blocks.map(block => if reports.outcome_of(dataset, block.content) is :shown(it) {
    it.used
  } else {
    none
  })
}

type Position = Int where it is 1 | 2 | 3 | 5

test "a renamed column breaks just the blocks that its settings govern, until it's reassigned" (
  has_mark: Bool,
  has_level: Bool,
  has_time: Bool,
  renamed: List<Position>,
  confirms_first: Bool,
) {
  names = List.filled_by(7, at => if renamed.any(it => it == at) {
    later_names[at]
  } else {
    first_names[at]
  })

  next = table_of(names)
  var draft = review.move_to(draft_with(has_mark, has_level, has_time), table_of(first_names), next)
  if confirms_first { draft.unconfirmed.clear() }

  var waiting = Set.of(renamed.map(at => first_names[at])).keys()
  loop {
    has_totals = not (has_mark and waiting.has("Ward"))
    has_snapshot = has_totals
      and not waiting.has("Population")
      and not (has_level and waiting.has("Site"))
      and not (has_time and waiting.has("Round"))
    used = if has_mark { 2 } else { 3 }
    expect rows_used(draft, next)
      == [has_totals, has_snapshot, has_totals, has_snapshot].map(it => if it {
        used
      } else {
        none
      })

    asked = [("Ward", has_mark), ("Site", has_level), ("Round", has_time), ("Population", true)]
    expect updates.vanished_columns(draft, next)
      == asked.filter(((name, is_set)) => is_set and waiting.has(name)).map(it => Text(it.0))

    from = waiting.pop() else break
    updates.reassign(
      edit draft,
      next,
      from,
      later_names[first_names.find(from) else panic("it's a column")],
    )
  }

  expect draft.roles[names[1]].totals == if has_mark { ["City"] } else { [] }
  expect draft.roles[names[3]].is_called_time() == has_time
  expect draft.roles[names[5]].level_of == if has_level { [names[2]] } else { [] }
}
