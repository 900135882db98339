// The fields that limit a block to a period and compare it with a year earlier, and the page's one
// setting for when its year starts.
import time
import ../rules/choices
import ../rules/periods { MonthCount, Period }
import ../rules/questions { Question }
import ./controls { Choice }
import ./work

// No column of quarters or years is cut by this many months.
const usual_months = 12

pub view PeriodFields(question: Question, on.change: Question) {
  live months: MonthCount = if question.period is some(:last_months(it)) {
    it
  } else {
    usual_months
  }

  live offered: List<(Text, Period?)> = [
    ("All dates", none),
    ("Last N months", :last_months(@months)),
    (Period.year_to_date.label(), :year_to_date),
    (Period.last_full_year.label(), :last_full_year),
  ]

  // Each of these takes a pass over the dates, which typing a caption shouldn't repeat.
  live reasons = @offered.map(
    it => choices.period_refusal(work.dataset, choices.with_period(work.dataset, question, it.1))
  )

  fn pick(period: Period?) {
    on.change(choices.with_period(work.dataset, question, period))
  }

  <fieldset class="choices periods">
    <legend>"Period"</legend>
    for at, (label, period) in @offered key at {
      <Choice
        group="period"
        label={label}
        refusal={@reasons[at]}
        is_chosen={period == question.period}
        on.pick={pick(period)}
      />
    }
  </fieldset>
  if question.period is some(:last_months(_)) {
    <label>
      "Number of months"
      <input type="number" min="1" max="120" value={@months} on.change={pick(:last_months(value))}/>
    </label>
  }
  if question.follows_year() { <YearStartField/> }
}

// A comparison that's refused can still be turned off, since that mends its block.
pub view ComparisonField(question: Question, on.change: Question) {
  live refusal = choices.comparison_refusal(work.dataset, question)

  <div class="comparison">
    <label class="tick">
      <input
        type="checkbox"
        checked={question.is_compared}
        disabled={@refusal is not none and not question.is_compared}
        aria-description={@refusal?.explanation()}
        on.change={on.change(Question { ..question, is_compared: checked })}
      />
      "Compare with a year earlier"
    </label>
    if @refusal is some(reason) { <small>{reason.explanation()}</small> }
  </div>
}

pub view YearStartField() {
  <label>
    "The page's year starts in"
    <select value={work.draft.year_start} on.change={work.start_year_in(value)}>
      for at, name in time.month_names key at { <option value={at + 1}>{name}</option> }
    </select>
  </label>
}
