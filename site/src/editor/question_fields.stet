// The fields that say what a headline, a ranking or a trend shows. Each sends the whole changed
// question.
import ../rules/choices
import ../rules/plans
import ../rules/questions { Places, Question, Ranking, RankingChart, Summary, Trend, TrendChart }
import ../rules/refusals
import ../table/dates { Grain }
import ./controls { Choice, ColumnSelect }
import ./filter_fields { FilterFields }
import ./period_fields { ComparisonField, PeriodFields }
import ./work

const place_counts: List<Places> = [3, 5, 10, 20, 50]

pub view QuestionFields(question: Question, on.change: Question) {
  <label>
    "Show"
    <ColumnSelect
      aria-label="Show"
      chosen={question.measure}
      names={choices.measures(work.dataset)}
      blank="Number of rows"
      on.pick={on.change(choices.with_measure(work.dataset, question, value))}
    />
    if question.measure is some(name) and work.dataset.field(name) is some(field) {
      <small>
        <span class="pb-kind {field.role.kind.name}">{field.role.kind.label}</span>
        " {field.role.kind.meaning}"
      </small>
    }
  </label>
  if question.measure is none or work.dataset.has(question.measure else "") {
    <Summaries question={question} on.change={on.change(value)}/>
  }
  if question.period is not none or not work.dataset.names_of(:date).is_empty() {
    <PeriodFields question={question} on.change={on.change(value)}/>
    <ComparisonField question={question} on.change={on.change(value)}/>
  }
  if question.date is not none or plans.refusal(work.dataset, question) == :no_date {
    <label>
      "Dated by"
      <ColumnSelect
        chosen={question.date}
        names={work.dataset.names_of(:date)}
        on.pick={
          if value is some(date) { on.change(choices.with_date(work.dataset, question, date)) }
        }
      />
    </label>
  }
  match question.shape {
    :headline => {}
    :ranking(ranking) => <RankingFields
      question={question}
      ranking={ranking}
      on.change={on.change(Question { ..question, shape: :ranking(value) })}
    />
    :trend(trend) => <TrendFields
      question={question}
      trend={trend}
      on.change={on.change(Question { ..question, shape: :trend(value) })}
    />
  }
  <FilterFields
    filter={question.filter}
    on.change={on.change(Question { ..question, filter: value })}
  />
}

view Summaries(question: Question, on.change: Question) {
  // This can take a pass over the table, which typing a caption shouldn't repeat.
  live reasons = Summary.all.map(it => choices.choice_refusal(work.dataset, question, it))

  <fieldset class="choices summaries">
    <legend>"Summary"</legend>
    for summary in Summary.all {
      refusal = @reasons[Int(summary)]

      // Nobody looks for a combined rate where there's no rate.
      if refusal == :not_a_rate and summary != question.summary { continue }
      <Choice
        group="summary"
        label={summary.label}
        hint={hint_for(question, summary)}
        refusal={refusal}
        is_chosen={summary == question.summary}
        on.pick={on.change(choices.with_summary(work.dataset, question, summary))}
      />
    }
  </fieldset>
}

fn hint_for(question: Question, summary: Summary) -> Str {
  is_snapshot = question.measure is some(name) and work.dataset.field(name)?.role.kind == :snapshot
  match summary {
    :total => "Adds up the rows."
    :combined => "Adds up the numerators and the denominators, and then divides."
    :latest if question.step() is not none => "Uses only the last date in each period."
    :latest => "Uses only the rows from the most recent date."
    :average if is_snapshot and work.dataset.has_dates() => "Averages its level over the dates."
    :average => "Divides the total by the number of rows."
  }
}

view RankingFields(question: Question, ranking: Ranking, on.change: Ranking) {
  // Like the summaries' reasons, these can take a pass over the table.
  live reasons = RankingChart.all.map(
    chart => choices.chart_refusal(work.dataset, question, :ranking(Ranking { ..ranking, chart }))
  )

  <label>
    "Ranked by"
    <ColumnSelect
      chosen={ranking.category}
      names={work.dataset.names_of(:category)}
      on.pick={if value is some(category) { on.change(Ranking { ..ranking, category }) }}
    />
  </label>
  <fieldset class="choices charts">
    <legend>"Chart"</legend>
    for chart in RankingChart.all {
      <Choice
        group="chart"
        label={chart.label}
        refusal={@reasons[Int(chart)]}
        is_chosen={chart == ranking.chart}
        on.pick={on.change(Ranking { ..ranking, chart })}
      />
    }
  </fieldset>
  if ranking.chart == :bars {
    <div class="pair">
      <label>
        "Places"
        <select value={ranking.places} on.change={on.change(Ranking { ..ranking, places: value })}>
          for count in place_counts { <option value={count}>"Up to {count}"</option> }
        </select>
      </label>
      <label class="tick">
        <input
          type="checkbox"
          checked={ranking.is_lowest_first}
          on.change={on.change(Ranking { ..ranking, is_lowest_first: checked })}
        />
        "Lowest first"
      </label>
    </div>
  }
}

view TrendFields(question: Question, trend: Trend, on.change: Trend) {
  live shortest = work.dataset.field(question.date else "")?.grain else Grain.day

  <label>
    "One point for each"
    <select
      aria-label="One point for each"
      value={trend.step}
      on.change={on.change(Trend { ..trend, step: value })}
    >
      for step in Grain.all {
        <option value={step.name} disabled={Int(step) < Int(@shortest)}>{step.noun}</option>
      }
    </select>
    if @shortest != :day and question.date is some(date) {
      <small>{refusals.Refusal.step_too_short(date, @shortest).explanation()}</small>
    }
  </label>
  <fieldset class="choices charts">
    <legend>"Chart"</legend>
    for chart in TrendChart.all {
      <Choice
        group="chart"
        label={chart.label}
        refusal={choices.chart_refusal(work.dataset, question, :trend(Trend { ..trend, chart }))}
        is_chosen={chart == trend.chart}
        on.pick={on.change(Trend { ..trend, chart })}
      />
    }
  </fieldset>
}
