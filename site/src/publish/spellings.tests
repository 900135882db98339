// However a table spells its dates, no page may add a snapshot across them.
import time
import ../rules/questions { Question, Summary }
import ../samples { dataset_of }
import ../table/roles { Kind }
import ./reports

// Each placeholder is a capital letter, and is filled in by `spell`.
const spellings: List<Text> = [
  "Y-M-D", "Y/M/D", "YMD", "YM", "M/D/Y", "M/D/S", "D/M/S", "M-D-S", "D.M.Y", "D.M.S", "S-M-D",
  "D-B-Y", "D-B-S", "D B S", "DBY", "DBS", "B D, S", "N D, Y", "Dth of N Y", "D-B", "N D", "M/D",
  "B-S", "B S", "B ’S", "BS", "N Y", "Y B", "Y-M", "M/Y", "M/S", "YmM", "N", "B.",
  "W, N D, Y", "W D N Y", "week ending Y-M-D", "week of N D", "1 B Y to D B Y", "N D, Y at 2:30 pm",
  "D-B-S 14:30", "M/D/Y 2 pm", "Y-M-Dt14:30:00z",
  "qQ", "qQ S", "qQ-S", "QqS", "Y-qQ", "YqQ", "quarter Q", "qtr Q Y", "fyS qQ", "week D",
  "fyS", "fy S", "fy Y", "fiscal year Y", "calendar year Y", "E", "E S", "E Y", "W",
]

type Year = Int where 1990 <= it <= 2040
type Month = Int where 1 <= it <= 12
type Day = Int where 1 <= it <= 27

fn spell(spelling: Str, year: Int, month: Int, day: Int) -> Text {
  name = time.month_names[month - 1]
  weekdays = ["Monday", "Tuesday", "Wednesday", "Thursday", "Friday", "Saturday", "Sunday"]
  var cell = ""
  for char in spelling.chars {
    cell.add(match char {
      'Y' => "{year}"
      'S' => (year % 100).zero_pad(2)
      'Q' => "{(month + 2) / 3}"
      'E' => ["Winter", "Spring", "Summer", "Fall"][(month - 1) / 3]
      'M' => month.zero_pad(2)
      'N' => name
      'B' => name[..3]
      'D' => day.zero_pad(2)
      'W' => weekdays[day % 7]
      else => "{char}"
    })
  }

  cell
}

test "a snapshot's headline is one date's figure or their average, or else it's refused" (
  year: Year,
  month: Month,
  day: Day,
) {
  for spelling in spellings {
    first = spell(spelling, year, month, day)
    second = spell(spelling, year + 1, (month + 2) % 12 + 1, day + 1)
    text = "As of\tBranch\tCardholders\n{first}\tCentral\t100\n{second}\tCentral\t102"
    for kind in [Kind.date, :category, :other] {
      dataset = dataset_of(text, [("As of", kind)])
      for summary in Summary.all {
        question = Question { measure: "Cardholders", summary, date: "As of" }
        :shown(report) = reports.outcome_of(dataset, :question(question)) else continue
        :chart(_, series) = report.body else panic("a question has a chart")
        figure = series.points[0].size() else panic("a sum has a value")
        if not [100.0, 101.0, 102.0].has(figure) { panic("{first} and {second} gave {figure}") }
      }
    }
  }
}
