// What a block says about its comparison with a year earlier.
import ../rules/comparisons { Comparison, Obstacle }
import ../rules/figures { Answer, Fraction }
import ../rules/questions { Question }
import ../table/datasets { Dataset }
import ../table/dates { Grain }
import ./numbers { Style }
import ./series
import ./wording

// How one point stands against a year earlier. With no `earlier` value, `text` says why.
pub data Change { earlier: Fraction?, text: Text, is_partial: Bool = false }

pub data Changes {
  // The earlier figures' dates, unless every point stands alone.
  dates: Text?,
  // One for each point.
  all: List<Change>,
  // The rows that the earlier figures use, by their numbers in the table.
  numbers: List<Int>,
}

// `style` is how the block's own figures are written.
pub fn changes_of(
  dataset: Dataset,
  question: Question,
  now: Answer,
  comparison: Comparison,
  style: Style,
) -> Changes {
  claim are_changes_of(comparison, result)

  plan = comparison.earlier.plan
  (some(at), some(bounds)) = (plan.date, plan.bounds) else panic("a comparison has a period")
  field = dataset.fields[at]
  compared = comparison.figures()
  gaps = series.groups_with_gaps(question, comparison.earlier)
  earlier_style = series.style_of(dataset, question, plan, compared.filter_map(it => it.value))
  change_style = Style { ..style, places: max(style.places, earlier_style.places) }

  all = List.filled_by(comparison.counterparts.size, place => match comparison.counterparts[place] {
    :alone(obstacle) => Change {
      earlier: none,
      text: "Not compared: {explain(obstacle, field.grain)}",
    }
    :compared(past) => {
      (some(from), some(to)) =
        (past.value, now.figures[place].value) else panic("both have a value")
      change = change_style.write_change(from, to, plan.method.operation is :divide(_))
      is_partial = gaps.has(past.group)
      Change {
        earlier: from,
        text: "{change} from {earlier_style.write(from)}{if is_partial { "†" } else { "" }}",
        is_partial,
      }
    }
  })

  dates: Text? = if question.summary == :latest or compared.is_empty() {
    wording.date_range(
      field,
      compared.flat_map(figure => figure.readings.filter_map(it => it.date)),
    )
  } else {
    bounds.name(field.grain)
  }

  Changes { dates, all, numbers: comparison.rows.map(row => row + 1) }
}

// Each point has its own counterpart's value, and the rows that are listed are the comparison's.
pub spec fn are_changes_of(comparison: Comparison, changes: Changes) -> Bool {
  changes.numbers.size == comparison.rows.size
    and comparison.rows.all(row => changes.numbers.has(row + 1))
    and changes.all.size == comparison.counterparts.size
    and every at, it in comparison.counterparts {
      changes.all[at].earlier == if it is :compared(past) { past.value } else { none }
    }
}

fn explain(obstacle: Obstacle, grain: Grain) -> Text {
  match obstacle {
    :no_value => "it has no rate."
    :no_earlier_rows => "there are no rows to use from a year earlier."
    :no_earlier_value => "there's no rate for a year earlier."
    :unmatched_in_figures(month, other) =>
      "that would use rows from {grain.month_name(month)}, but none from {grain.month_name(other)}."
    :unmatched_in_table(month, other) =>
      "the table has rows from {grain.month_name(month)}, but none from {grain.month_name(other)}."
  }
}
