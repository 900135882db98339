fn roles_of(text: Str) -> List<Role> {
  table = tables.read_table(text)
  table.columns.map(column => guess_role(table, column))
}

fn kinds_of(text: Str) -> List<Kind> { roles_of(text).map(role => role.kind) }

test "each kind is recognized" {
  text = """
    Month,Ward,Permit ID,Trees planted,Population,Survival rate
    2026-01,1,8841,2010,51000,91%
    2026-02,2,8842,1995,32000,88%
    """
  expect kinds_of(text) == [:date, :category, :other, :count, :snapshot, :rate]
}

test "four digits are a year only if the column's name says so" {
  expect kinds_of("Fiscal year,Visits\n2025,2025\n2026,2026") == [:date, :count]
  expect kinds_of("Day passes\n1312\n4676") == [:count]
}

test "a month with no year is a category, which is known to hold dates" {
  text = each("Month\n1\n2", "Name\nJan\nFeb")
  expect kinds_of(text) == [:category]
  expect looks_like_time(tables.read_table(text).columns[0], :category)
}

test "dates in a form that can't be read are still noticed" {
  text = each(
    "Census\n2010\n2020",
    "Term\n2023–24\n2024–25",
    "As of\nFY2025\nFY2026",
    "Report week\nW1\nW2",
    "Edition\nYear 2025: A\nYear 2026: A",
    "As of\n31.01.26 14:30\n28.02.26 9:05",
  )
  expect looks_like_time(tables.read_table(text).columns[0], :category)
}

test "names and codes aren't taken for dates" {
  text = each("Ward\nNorth\nMay Hill", "Postcode\n2000\n2010", "Route\n12\n140")
  expect not looks_like_time(tables.read_table(text).columns[0], :category)
}

test "nor are age bands, streets, numbered sections or wards" {
  text = each(
    "Age\n5-9\n10-14",
    "Street\n12 May Street\n40 March Road",
    "Section\n1.1.2\n1.2.1",
    "Ward\nW1\nW2",
    "Park\nMay Hill: east\nMay Hill: west",
    "Bus\nQ44\nQ58",
    "Line\n555-201-1999\n555-201-2001",
    "Class\nYear 7\nYear 8",
  )
  expect not looks_like_time(tables.read_table(text).columns[0], :category)
}

test "the day comes first if any date needs it to" {
  expect roles_of("When\n1/2/2026\n13/2/2026")[0].is_day_first
  expect not roles_of("When\n1/2/2026\n2/13/2026")[0].is_day_first
}

test "a rate's parts are found by dividing, whatever it's called" {
  text = "Residents,Parks,Fires,Risk\n52000,4,13,25.0\n31000,9,4,12.9\n8000,1,,\n"
  expect roles_of(text)[3]
    == Role { kind: :rate, numerator: "Fires", denominator: "Residents", per: :hundred_thousand }
}

test "a column that's picked as a rate has its parts found" {
  table = tables.read_table("Seats,Taken,Use\n50,25,50\n20,5,25")
  guess = guess_role(table, table.columns[2])
  expect guess.kind == :count
  expect as_kind(table, table.columns[2], guess, :rate).denominator == "Seats"
}

test "a rate that no two columns give is left without parts" {
  expect roles_of("Homes,Sold,Median price\n50,4,310000\n31,9,280000")[2] == Role { kind: :rate }
}

test "a rate agrees with its parts to the places that it's written with" {
  (line, agreeing, compared) = each(("33%,1,3", 1, 1), ("33.0%,1,3", 0, 1), ("33%,1,0", 0, 0))
  role = Role { kind: :rate, numerator: "Fires", denominator: "Homes", per: :hundred }
  expect check_rate(tables.read_table("Rate,Fires,Homes\n{line}"), "Rate", role)
    == (agreeing, compared)
}

test "each scale of a rate is found" {
  (rate, per) = each(
    ("0.25", Per.one),
    ("25", Per.hundred),
    ("250", Per.thousand),
    ("2500", Per.ten_thousand),
    ("25000", Per.hundred_thousand),
  )

  expect roles_of("Fires,Homes,Fire rate\n1,4,{rate}")[2]
    == Role { kind: :rate, numerator: "Fires", denominator: "Homes", per }
}

test "a rate's parts are found despite one slip, but not two" {
  text = "Fires,Homes,Fire rate\n1,4,26%{"\n1,5,20%".repeat(8)}"
  expect roles_of(text)[2].numerator == "Fires"
  expect roles_of("{text}\n1,4,26%")[2].numerator is none
}

test "picking a kind changes nothing that the editor has said of a column" (kind: Kind) {
  table = tables.read_table("Seats,Taken,Use\n50,25,50\n20,5,25")
  role = Role {
    kind: :category,
    totals: ["50"],
    not_totals: ["Total"],
    level_of: ["Seats"],
    is_time: true,
  }

  changed = as_kind(table, table.columns[2], role, kind)
  expect Role { ..changed, kind: :category, numerator: none, denominator: none } == role
}
