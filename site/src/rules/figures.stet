// Adds up the rows that a block uses, into the figures that it shows.
import ../table/amounts { Amount }
import ../table/datasets { Dataset }
import ./plans { Operation, Plan }
import ./questions { Question, Ranking }
import ./readings { Group, Reading }
import ./refusals { Refusal }

// An exact value, which is only rounded when it's shown.
pub data Fraction { top: i128, bottom: i128 } where bottom > 0

pub fn Fraction.millionths(self) -> Amount { @top * amounts.one / @bottom }

// A rate has no `value` if its denominators add up to zero or less.
pub data Figure { group: Group, readings: List<Reading>, value: Fraction? }

// A ranking's figures are in order of rank, and a trend's in order of time.
pub data Answer { plan: Plan, figures: List<Figure>, omitted: List<Reading> }

pub fn Answer.used_count(self) -> Int { @figures.sum(figure => figure.readings.size) }

pub fn answer(dataset: Dataset, question: Question) -> Answer fails Refusal {
  plan = plans.plan(dataset, question)
  all = readings.read_rows(dataset, question, plan)
  var figures = add_up(all.filter(it => it.is_used()), plan.method.operation)
  var omitted = all.filter(it => not it.is_used())
  match question.shape {
    :headline => {}
    :trend(_) => figures.sort_by(figure => figure.group.period)
    :ranking(ranking) => {
      figures.sort_by(figure => rank_key(figure, ranking))
      omitted.append(cut_off(edit figures, ranking))
    }
  }

  Answer { plan, figures, omitted }
}

fn add_up(used: [Reading], operation: Operation) -> List<Figure> {
  used
    .group_by(reading => reading.group)
    .map((group, readings) => Figure { group, readings, value: value_of(readings, operation) })
}

pub fn value_of(readings: [Reading], operation: Operation) -> Fraction? {
  top = readings.sum(reading => reading.top)
  match operation {
    :add => fraction(top, amounts.one)
    :mean_of_rows => fraction(top, i128(readings.size) * amounts.one)
    :mean_of_dates => fraction(top, i128(count_dates(readings)) * amounts.one)
    :divide(per) => fraction(top * per.factor, readings.sum(reading => reading.bottom))
  }
}

fn fraction(top: i128, bottom: i128) -> Fraction? {
  if bottom > 0 { Fraction { top, bottom } } else { none }
}

pub fn count_dates(readings: [Reading]) -> Int { Set.of(readings.filter_map(it => it.date)).size }

// A figure with no value comes last, and a tie goes by name.
fn rank_key(figure: Figure, ranking: Ranking) -> (Bool, i128, Str) {
  size = figure.value?.millionths() else 0
  (figure.value is none, if ranking.is_lowest_first { size } else { -size }, figure.group.category)
}

// Removes the figures that a ranking has no room for, and returns their rows. Shares keep every
// figure, since each is part of the whole.
fn cut_off(edit figures: List<Figure>, ranking: Ranking) -> List<Reading> {
  if ranking.chart == :shares or figures.size <= ranking.places { return [] }
  figures.split_off(ranking.places).flat_map(figure => figure.readings.map(outranked))
}

fn outranked(reading: Reading) -> Reading { Reading { ..reading, omission: :outranked } }
