// Whatever next month's table does to its columns, a page that has nothing left to confirm agrees
// with that table.
import ../rules/drafts { Draft }
import ../rules/questions { Question }
import ../rules/updates
import ../table/datasets { Dataset }
import ../table/roles { Per }
import ../table/tables
import ./reports
import ./review
import ./series

type DateForm = year_first | month_first | day_first

// How one month's table is written. What it says is always the same, apart from which rate it has.
data Form { is_late_rate: Bool, per: Per, is_in_euros: Bool, dates: DateForm }

fn Form.sign(self) -> Str {
  if @is_in_euros { "€" } else { "$" }
}

fn Form.rate(self) -> F64 {
  F64(@per.factor) * if @is_late_rate { 0.25 } else { 0.75 }
}

const first_names: List<Text> = ["Day", "Requests", "Fixed", "Late", "Rate", "Cost"]
const later_names: List<Text> = ["Date", "Reports", "Mended", "Overdue", "Share", "Spent"]

fn Form.table(self, names: [Text]) -> tables.Table {
  day = match @dates {
    :year_first => "2026-03-02"
    :month_first => "3/2/2026"
    :day_first => "2/3/2026"
  }

  tables.read_table("{names.join(",")}\n{day},40,30,10,{@rate().to_fixed(2)},{@sign()}7") catch _ {
    panic("the table can be read")
  }
}

fn report_on(dataset: Dataset, block: drafts.Block) -> (reports.Report, series.Series) {
  :shown(report) = reports.outcome_of(dataset, block.content) else panic("every block is mended")
  :chart(_, drawn) = report.body else panic("a question has a chart")
  (report, drawn)
}

test "a page with nothing to confirm has the new table's own rate, currency and date" (
  before: Form,
  other: Form,
  changes: [Bool; 4],
  is_renamed: [Bool; 6],
  is_backward: Bool,
) {
  after = Form {
    is_late_rate: if changes[0] { other.is_late_rate } else { before.is_late_rate },
    per: if changes[1] { other.per } else { before.per },
    is_in_euros: if changes[2] { other.is_in_euros } else { before.is_in_euros },
    // Nothing in a table could show that 3/2/2026 has become 2/3/2026.
    dates: if changes[3] and before.dates == :year_first { other.dates } else { before.dates },
  }

  names = List.filled_by(6, at => if is_renamed[at] { later_names[at] } else { first_names[at] })
  (first, next) = (before.table(first_names), after.table(names))
  var draft = Draft { ..Draft.start(first), unconfirmed: [] }
  draft.roles["Day"].is_day_first = before.dates == :day_first
  draft.add(:question(Question { measure: "Rate", summary: :combined }))
  draft.add(:question(Question { measure: "Cost", summary: :latest, date: "Day" }))

  draft = review.move_to(draft, first, next)
  for step in 0..6 {
    at = if is_backward { 5 - step } else { step }
    if is_renamed[at] {
      updates.reassign(edit draft, next, first_names[at], names[at])
    }
  }

  // Asking about everything would keep the rule too.
  if after == before and not is_renamed[0] { expect draft.unconfirmed == [] }
  if not draft.unconfirmed.is_empty() { return }

  dataset = datasets.read_dataset(next, draft.roles)
  (_, rate) = report_on(dataset, draft.blocks[0])
  (report, cost) = report_on(dataset, draft.blocks[1])
  expect rate.points[0].size() == after.rate()
  expect cost.text(cost.points[0]) == "{after.sign()}7"
  expect report.dates == "2 Mar 2026"
}
