// Chooses the round numbers on a trend's vertical axis.
import ../table/amounts { Amount }
import ./numbers { Style }

const most_steps = 5

pub data Axis { low: Amount, high: Amount, step: Amount } where low < high and step > 0

// An axis that covers `least` to `most`. With `is_whole`, it has no fractions on it.
pub fn axis_for(least: Amount, most: Amount, is_whole: Bool) -> Axis {
  require least <= most
  claim result.low <= least and most <= result.high

  step = round_step(if least == most { most.abs() } else { most - least }, is_whole)
  low = least.floor_div(step) * step
  high = -(-most).floor_div(step) * step
  Axis { low, high: if high == low { low + step } else { high }, step }
}

// The smallest of 1, 2, 5, 10, 20 and so on that crosses `range` in a few steps.
fn round_step(range: Amount, is_whole: Bool) -> Amount {
  var power: i128 = if is_whole or range == 0 { amounts.one } else { 1 }
  loop {
    for multiple in [1, 2, 5] {
      if power * multiple * most_steps >= range { return power * multiple }
    }

    power *= 10
  }
}

pub fn Axis.ticks(self) -> List<Amount> {
  List.filled_by(Int((@high - @low) / @step) + 1, at => @low + @step * at)
}

// How far down the chart a value is, as a percentage.
pub fn Axis.position(self, value: Amount) -> F64 { 100.0 * F64(@high - value) / F64(@high - @low) }

pub fn Axis.label(self, tick: Amount, style: Style) -> Text {
  (divisor, letter) = match max(@low.abs(), @high.abs()) / amounts.one {
    size if size >= 1_000_000_000 => (1_000_000_000, "B")
    size if size >= 1_000_000 => (1_000_000, "M")
    size if size >= 100_000 => (1000, "k")
    else => (1, "")
  }

  if tick == 0 { return "{style.prefix}0{style.suffix}" }
  sign = if tick < 0 { "−" } else { "" }
  "{sign}{style.prefix}{numbers.write_amount(tick.abs() / divisor)}{letter}{style.suffix}"
}
