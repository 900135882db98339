// What's noted of a block when its table is replaced, and saved with it, since the old table is
// then gone. publish/review.stet notes it, compares with it and clears it.
import json { Json }

// One figure as it was shown. `size` is in millionths, and so is the figure from a year `earlier`
// that it was compared with.
pub data PastFigure { label: Text, text: Text, size: i128?, earlier: i128? = none }

// What a trend's point comes to without its rows from before `month`, and with no running total.
pub data Tail { label: Text, month: Int, size: i128? }

// Enough of a trend that has a period to work out its points if that started later. Each point has
// a tail for each month that it has rows from, in order of time.
pub data Tails { first_month: Int, all: List<Tail> }

// The editor's title or her caption, and the figures that it was written for, if those came later
// than its baseline's.
pub data Words { text: Text, figures: List<PastFigure>? = none }

// How a block stood before a new table was pasted.
pub data Baseline {
  title: Words,
  caption: Words,
  used: Int,
  faults: Int,
  figures: List<PastFigure>,
  // The date that its last figure went up to.
  last_date: Moment? = none,
  tails: Tails? = none,
}

// A baseline as it was saved when its `words` were a line of title, and then the caption.
data BaselineV1 {
  words: Text,
  figures_for_words: List<PastFigure>? = none,
  used: Int,
  faults: Int,
  figures: List<PastFigure>,
  last_date: Moment? = none,
  tails: Tails? = none,
}

pub PastFigure is Json
pub Tail is Json
pub Tails is Json
pub Words is Json
pub BaselineV1 is Json

pub Baseline is Json {
  version = 2
  fn upgrade(take old: BaselineV1) -> Baseline {
    (title, caption) = old.words.cut('\n')
    Baseline {
      title: Words { text: title, figures: old.figures_for_words },
      caption: Words { text: caption else "", figures: old.figures_for_words },
      used: old.used,
      faults: old.faults,
      figures: old.figures,
      last_date: old.last_date,
      tails: old.tails,
    }
  }
}
