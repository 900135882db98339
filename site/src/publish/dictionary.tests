import ../samples { citywide, dataset_of, dataset_with_roles, rounds, statutes, wards }
import ../table/roles { Role }

fn entries_of(text: Str) -> List<Entry> {
  dataset = dataset_of(text)
  dataset.fields.map(field => entry_for(dataset, field))
}

test "each column's values are summed up, leaving out a total line" {
  expect entries_of("{wards}\nTotal,,400,205,,,").map(entry => entry.values) == [
    "Dec 2025 to Feb 2026",
    "North, South",
    "10 to 170",
    "9 to 85",
    "25% to 100%",
    "1,000 to 4,500",
    "10.0 to 37.8",
  ]
}

test "a rate's entry says how to combine it" {
  entries = entries_of(wards)
  expect entries[4].usage
    == "Never add or average it. Combine it as Fixed ÷ Requests (a percentage)."
  expect entries[6].usage.ends_with("Requests ÷ Population (per 1,000), one date at a time.")
}

test "a repeated row doesn't take away a rate's formula" {
  entries = entries_of("Ward,Fires,Residents,Fire rate\nNorth,5,50,10%\nNorth,5,50,10%")
  expect entries[3].usage
    == "Never add or average it. Combine it as Fires ÷ Residents (a percentage). "
      + "Rows of one date may be the same thing, so don't add Residents over them."
}

test "blank and unreadable cells are counted apart" {
  entries = entries_of("Ward,Trees,Notes\nA,1,\nB,2,\nC,,\nD,n/a,\nE,3,")
  expect entries.map(entry => entry.gaps) == ["", "1 blank, 1 unreadable", "5 blank"]
  expect entries.map(entry => entry.values) == ["A, B, C and 2 more", "1 to 3", "No values"]
}

test "a marked total is named, if the table has it, and is left out of the values" {
  ward = Role { kind: :category, totals: ["Citywide", "All wards"] }
  dataset = dataset_with_roles(citywide, [("Ward", ward)])
  entries = dataset.fields.map(field => entry_for(dataset, field))
  expect entries[1].usage == "Group or filter by it. Leave out the total lines: Citywide."
  expect entries[1].values == "North, South" and entries[2].values == "30 to 80"
}

test "a snapshot and its rate both say what it's a level of" {
  population = Role { kind: :snapshot, level_of: ["Ward"] }
  dataset = dataset_with_roles(statutes, [("Population", population)])
  usages = dataset.fields.map(field => entry_for(dataset, field).usage)
  expect usages.map(usage => usage.ends_with(" Count Population only once for each Ward."))
    == [false, false, false, false, false, true, true]
}

test "a snapshot names the times that it mustn't be added across" {
  dataset = dataset_with_roles(rounds, [("Round", Role { kind: :category, is_time: true })])
  expect entry_for(dataset, dataset.fields[3]).usage
    .ends_with(" Never add Cardholders across Round.")
}

test "a rate is combined one date at a time only while its table has a time" {
  (is_time, ending) = each(
    (true, "one date at a time. Never add Households across Collection day."),
    (false, "(a percentage)."),
  )
  text =
    "Route,Collection day,Missed,Households,Missed rate\nR1,Monday,5,50,10%\nR2,Friday,4,20,20%"
  day = Role { kind: :category, is_time: if is_time { none } else { false } }
  dataset = dataset_with_roles(text, [("Collection day", day)])
  expect entry_for(dataset, dataset.fields[4]).usage.ends_with(ending)
}

const may_be_added = "May be added within one date, or averaged. Never add it across dates."
const same_thing = "Rows of one date may be the same thing, so don't add Population over them."

fn advice_on(name: Str, text: Str, given: [(Str, Role)] = []) -> Text {
  dataset = dataset_with_roles(text, given)
  entry_for(dataset, dataset.field(name) else panic("the table has that column")).usage
}

test "a snapshot names a time that the builder has noticed" {
  text = """
    Year,Term,School,Enrollment
    2026,Spring,Elm,300
    2026,Fall,Elm,310
    2026,Spring,Oak,500
    2026,Fall,Oak,520
    """
  expect advice_on("Enrollment", text)
    == "Never add it across dates. Never add Enrollment across Term."
}

test "a snapshot whose rows may be the same thing isn't said to be addable" {
  (north, south) = ("2026-01,North,1,1000", "2026-01,South,3,4000")
  text = "Month,Ward,Cases,Population\n{north}\n{south}"
  expect advice_on("Population", text) == may_be_added
  expect advice_on("Population", "{text}\n2026-01,North,2,1000\n2026-01,South,4,4000")
    == "Never add it across dates. {same_thing}"
}

test "a snapshot names every category that it's repeated for" {
  lines = ["North,1000", "South,4000"].flat_map(
    ward => ["Theft,Day", "Theft,Night", "Fraud,Day", "Fraud,Night"].map(it => "\n{ward},{it}")
  )
  expect advice_on("Population", "Ward,Population,Offense,Shift{lines.join("")}")
    == "Repeated for each Offense and Shift. Never add it across those, or across dates."
}

test "a total line, or a row with no value or no date, is never the same thing as another" {
  ending = each("2026-01,North,", "2026-01,Total,5\n2026-01,Total,5", ",East,1\n,East,1")
  text = "Month,Ward,Population\n2026-01,North,1\n2026-01,South,4\n2026-02,North,2\n{ending}"
  expect advice_on("Population", text, [("Month", Role { kind: :date })]) == may_be_added
}

test "rows of one time may be the same thing, though no column gives its whole date" {
  text = "Year,Term,Ward,Population\n2026,Spring,North,1\n2026,Fall,North,2\n2026,Fall,North,3"
  term = Role { kind: each(roles.Kind.category, :date) }
  expect advice_on("Population", text, [("Term", term)])
    .starts_with("Never add it across dates. {same_thing} Never add Population across ")
}

test "a fact about each thing isn't named, if the builder adds across it" {
  text = "Month,Ward,Founded,Population\n2026-03,North,1998-05-04,1\n2026-03,South,2011-09-12,4"
  expect advice_on("Population", text, [("Founded", Role { kind: :other })]) == may_be_added
}
