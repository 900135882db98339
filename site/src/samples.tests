// Small tables that several files' tests share.
import time
import ./table/datasets { Dataset }
import ./table/guesses
import ./table/roles { Kind, Role }
import ./table/tables

// The wards differ so much in size that a wrong way of combining them gives a plainly wrong answer.
pub const wards = """
  Month,Ward,Requests,Fixed,Fixed rate,Population,Requests per 1000
  2025-12,North,10,9,90%,1000,10.0
  2025-12,South,90,45,50%,4000,22.5
  2026-01,North,20,16,80%,1100,18.2
  2026-01,South,80,20,25%,4100,19.5
  2026-02,North,30,30,100%,1200,25.0
  2026-02,South,170,85,50%,4500,37.8
  """

// Each ward's population is repeated for every offense.
pub const crimes = """
  Month,Ward,Offense,Cases,Population
  2026-01,North,Theft,1,1000
  2026-01,North,Fraud,2,1000
  2026-01,South,Theft,3,4000
  2026-01,South,Fraud,4,4000
  """

// One branch in three months, with the date split over two columns.
pub const cardholders = """
  Year,Month,Branch,Cardholders
  2026,Jan,Central,5000
  2026,Feb,Central,5010
  2026,Mar,Central,5020
  """

// Rows 3 and 4 are the same.
pub const doubled_ward = """
  Month,Ward,Population
  2026-01,North,1000
  2026-01,South,4000
  2026-02,North,1100
  2026-02,North,1100
  2026-02,South,4100
  """

// The same table a month later, when the repeated row is no longer at the latest date.
pub const once_doubled_ward = "{doubled_ward}\n2026-03,North,1200\n2026-03,South,4200"

// Each month's Citywide line adds up its wards.
pub const citywide = """
  Month,Ward,Requests,Population
  2026-01,North,30,1000
  2026-01,South,70,4000
  2026-01,Citywide,100,5000
  2026-02,North,40,1100
  2026-02,South,80,4100
  2026-02,Citywide,120,5200
  """

// Here Total is a kind of closure, and not a sum.
pub const closures = "Street,Closure,Days\nElm,Total,10\nOak,Partial,4\nAsh,Total,6"

// An offense has both a name and a code, which hides that each ward's population is repeated.
pub const statutes = """
  Year,Ward,Offense,Statute,Crimes,Population,Crimes per 1000
  2026,North,Theft,PC 484,10,1000,10.0
  2026,North,Assault,PC 240,5,1000,5.0
  2026,South,Theft,PC 484,20,4000,5.0
  2026,South,Assault,PC 240,16,4000,4.0
  """

// Here it's each row's id that hides it.
pub const cases = "Case ID,Ward,Population\n11,North,1000\n12,North,1000\n13,South,4000"

// The builder doesn't take Round for a time, though it is one.
pub const rounds =
  "Year,Round,Branch,Cardholders\n2026,First,Central,5000\n2026,Second,Central,5010"

// It takes Collection day for one, though that's a fact about each route.
pub const routes = "Route,Collection day,Households\nR1,Monday,100\nR2,Tuesday,200\nR3,Monday,300"

// North and then South, for each month from 2025-01 to 2026-03.
pub fn fifteen_months() -> Text {
  var text = "Month,Ward,Requests,Fixed,On-time rate,Population"
  for month in 1..=12 {
    date = "2025-{month.zero_pad(2)}"
    text.add("\n{date},North,10,5,50.0%,1000\n{date},South,30,27,90.0%,4000")
  }

  for month in 1..=3 {
    text.add("\n2026-0{month},North,20,18,90.0%,1100\n2026-0{month},South,25,20,80.0%,4100")
  }

  text
}

// One row has no ward, and one is a total line.
pub const three_wards = """
  Month,Ward,Requests,Fixed,On-time rate,Population
  2025-03,North,10,5,50.0%,1000
  2025-03,South,30,27,90.0%,4000
  2025-03,East,60,30,50.0%,2000
  2026-03,North,20,18,90.0%,1100
  2026-03,South,25,20,80.0%,4100
  2026-03,East,55,11,20.0%,2300
  2026-03,,5,5,100.0%,
  2026-03,Total,105,54,51.4%,7500
  """

pub const visits = """
  Date,Visits
  2024-02-10,5
  2024-02-29,7
  2024-03-09 17:30,4
  2024-03-10,50
  2025-02-28,18
  2025-03-09,2
  ,9
  """

pub const quarters =
  "Quarter,Spending\nQ1 2025,100\nQ2 2025,110\nQ3 2025,120\nQ4 2025,130\nQ1 2026,150"

// Reads a table with the roles that the builder guesses, apart from the kinds in `marked`.
pub fn dataset_of(text: Str, marked: [(Str, Kind)] = [], year_start: time.Month = 1) -> Dataset {
  dataset_with_roles(
    text,
    marked.map(((name, kind)) => (name, Role { kind })),
    year_start: year_start,
  )
}

pub fn dataset_with_roles(text: Str, given: [(Str, Role)], year_start: time.Month = 1) -> Dataset {
  table = tables.read_table(text) catch problem { panic("a sample can't be read") }
  var known = Map.of(table.columns, column => (column.name, guesses.guess_role(table, column)))
  for (name, role) in given { known[name] = role }
  datasets.read_dataset(table, known, year_start: year_start)
}
