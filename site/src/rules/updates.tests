import ../samples { wards }

// A confirmed page about the wards, carried over to the table `next`.
fn carried_to(next: Str) -> Draft {
  before = tables.read_table(wards)
  var draft = Draft { ..Draft.start(before), unconfirmed: [] }
  draft.descriptions["Population"] = "Residents."
  draft.add(:question(Question { measure: "Requests per 1000", summary: :latest, date: "Month" }))
  draft.add(:dictionary(before.names()))
  draft.add(:dictionary(["Ward"]))
  carry_over(edit draft, before, tables.read_table(next))
  draft
}

test "more rows leave nothing to confirm" {
  expect carried_to("{wards}\n2026-03,North,5,5,100%,1250,4.0").unconfirmed == []
}

test "a column that has changed its nature is to be confirmed again, and keeps its role" {
  draft = carried_to("Ward,Fixed\nNorth,90%\nSouth,50%")
  expect draft.unconfirmed == ["Fixed"] and draft.roles["Fixed"].kind == :count
}

test "dates that turn out to be day first are to be confirmed again" {
  before = tables.read_table("When\n1/2/2026")
  var draft = Draft { ..Draft.start(before), unconfirmed: [] }
  carry_over(edit draft, before, tables.read_table("When\n1/2/2026\n13/2/2026"))
  expect draft.unconfirmed == ["When"]
}

test "a new column is to be confirmed, and joins only a whole dictionary" {
  draft = carried_to(wards.replace("Population", "Heads"))
  expect draft.unconfirmed.has("Heads")
  expect draft.blocks.map(block => block.content.names("Heads")) == [false, true, false]
}

test "a rate's vanished part counts as needed" {
  next = wards.replace("Population", "Heads")
  var draft = carried_to(next)
  draft.blocks.remove(1)
  expect vanished_columns(draft, tables.read_table(next)) == ["Population"]
}

test "a renamed column is given the old one's role, description and uses" {
  next = wards.replace("Population", "Heads")
  var draft = carried_to(next)
  expect draft.roles["Heads"].kind == :count
  reassign(edit draft, tables.read_table(next), "Population", "Heads")
  expect draft.roles["Heads"].kind == :snapshot and draft.descriptions["Heads"] == "Residents."
  expect draft.roles["Requests per 1000"].denominator == "Heads"
  expect vanished_columns(draft, tables.read_table(next)) == []
}

test "a rate follows its numerator to a new name" {
  next = wards.replace("Requests,", "Reports,")
  var draft = carried_to(next)
  reassign(edit draft, tables.read_table(next), "Requests", "Reports")
  expect draft.roles["Requests per 1000"].numerator == "Reports"
}

test "a replacement is confirmed only if it looked like the same kind" {
  (name, waiting) = each(("Residents", 0), ("Heads", 1))
  next = wards.replace("Population", name)
  var draft = carried_to(next)
  reassign(edit draft, tables.read_table(next), "Population", name)
  expect draft.unconfirmed.size == waiting
}

test "a column that's been confirmed keeps its own role" {
  next = wards.replace("Population", "Heads")
  var draft = carried_to(next)
  reassign(edit draft, tables.read_table(next), "Population", "Fixed")
  expect draft.roles["Fixed"].kind == :count
}

test "a rate isn't confirmed with the formula of the different one that it replaces" {
  next = "Ward,Requests,Late,Fixed,Late rate\nNorth,10,1,9,10%\nSouth,90,27,63,30%"
  var draft = carried_to(next)
  reassign(edit draft, tables.read_table(next), "Fixed rate", "Late rate")
  expect draft.unconfirmed.has("Late rate")
}

test "a column that keeps its name is to be confirmed again if it's written another way" {
  (before, after) = each(
    ("Rate,Cases,People\n2.5,10,4000", "Rate,Cases,People\n250.0,10,4000"),
    ("Cost\n$5", "Cost\n€5"),
    ("Day\n2026-02-01", "Day\n01/02/2026\n01/03/2026"),
  )

  table = tables.read_table(before)
  var draft = Draft { ..Draft.start(table), unconfirmed: [] }
  carry_over(edit draft, table, tables.read_table(after))
  expect draft.unconfirmed == [table.names()[0]]
}

test "a rate is to be confirmed again if its part is reassigned to a column that doesn't give it" {
  (part, waiting) = each(("Mended", false), ("Late", true))
  next = "Requests,Mended,Late,Fixed rate\n10,9,1,90%\n90,63,27,70%"
  var draft = carried_to(next)
  reassign(edit draft, tables.read_table(next), "Fixed", part)
  expect draft.unconfirmed.has("Fixed rate") == waiting
}

test "a slip in a rate is asked about once, and not every month" {
  slipped = wards.replace("90%", "91%")
  var draft = carried_to(slipped)
  expect draft.unconfirmed == ["Fixed rate"]
  draft.confirm("Fixed rate")
  march = tables.read_table("{slipped}\n2026-03,North,5,5,100%,1250,4.0")
  carry_over(edit draft, tables.read_table(slipped), march)
  expect draft.unconfirmed == []
}

test "what's been said of a replacement stands, and the rest of the old column's settings join it" {
  next = wards.replace("Ward", "Area").replace("Population", "Residents")
  var draft = carried_to(next)
  draft.roles["Ward"] = Role { kind: :category, totals: ["All", "Total"], is_time: true }
  draft.roles["Area"] = Role { kind: :category, totals: ["City"], not_totals: ["Total"] }
  draft.roles["Population"].level_of = ["Ward", "Area"]
  reassign(edit draft, tables.read_table(next), "Ward", "Area")
  reassign(edit draft, tables.read_table(next), "Population", "Residents")
  expect draft.roles["Area"]
    == Role { kind: :category, totals: ["City", "All"], not_totals: ["Total"], is_time: true }
  expect draft.roles["Residents"].level_of == ["Area"]
  expect vanished_columns(draft, tables.read_table(next)) == []
}
