// The page that a first visit opens on. The city and its figures are made up.
import ../rules/drafts { Content, Draft }
import ../rules/questions { Question, Ranking, Shape, Summary, Trend }
import ../table/tables

pub const november: Str = embed "november.csv"

// A month later, one column has been renamed, and one cell isn't a number yet.
pub const december: Str = embed "december.csv"

// The id of the population's headline. A first visit opens on it, since it has a refusal to show.
pub const first_pick = 3

const descriptions = [
  ("Month", "The month in which the requests were made."),
  ("District", "The council district that the street is in."),
  ("Requests", "Reports of potholes, broken curbs and faded markings."),
  ("Fixed on time", "Requests that were repaired within ten working days."),
  ("On-time rate", "The share of requests that were fixed on time."),
  ("Open cases", "Requests still waiting on the last day of the month."),
  ("Population", "The planning office's estimate for that month."),
  ("Requests per 1000", "Requests for every thousand residents."),
]

pub fn draft() -> Draft {
  table = tables.read_table(november) catch _ { panic("the example can be read") }
  var page = Draft {
    ..Draft.start(table),
    title: "Street repair requests",
    publisher: "City of Alder Bay · Open data",
    introduction: "Every month, residents report the streets that need mending. This table shows how many requests each district made, and how quickly the city's crews got to them.",
    unconfirmed: [],
    descriptions: Map.of(descriptions, ((name, text)) => (Text(name), Text(text))),
  }

  by_district = Ranking { category: "District" }
  page.add(ask(:headline, "Requests", :total))
  page.add(ask(:headline, "On-time rate", :combined))
  page.add(ask(:headline, "Population", :latest, "Month"))
  page.add(ask(:trend(Trend { step: :month, chart: :columns }), "Requests", :total, "Month"))
  page.add(ask(:ranking(by_district), "On-time rate", :combined))
  page.add(ask(:trend(Trend { step: :month }), "Open cases", :latest, "Month"))
  page.add(ask(:ranking(Ranking { ..by_district, chart: :shares }), "Open cases", :latest, "Month"))
  page.add(:dictionary(table.names()))
  page.blocks[3].caption = "Requests peak with the spring thaw, which opens up potholes."
  page
}

fn ask(shape: Shape, measure: Str, summary: Summary, date: Text? = none) -> Content {
  :question(Question { shape, measure, summary, date })
}
