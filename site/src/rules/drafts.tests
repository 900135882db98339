import ../samples { dataset_of, wards }

fn starter_for(text: Str) -> List<(BlockKind, Text?)> {
  var draft = Draft {}
  draft.add_starter_blocks(dataset_of(text))
  draft.blocks.map(
    block => (block.content.kind(), if block.content is :question(it) { it.measure } else { none })
  )
}

test "a first page has a headline for each kind of number, and one of every other block" {
  expect starter_for(wards) == [
    (:headline, "Requests"),
    (:headline, "Fixed rate"),
    (:headline, "Population"),
    (:trend, "Requests"),
    (:ranking, "Requests"),
    (:dictionary, none),
  ]
}

test "a table of names alone has its rows counted" {
  expect starter_for("Tree\noak\nelm") == [(:headline, none), (:ranking, none), (:dictionary, none)]
}

test "every column starts unconfirmed" {
  var draft = Draft.start(tables.read_table("Ward,Trees\nNorth,4"))
  expect draft.unconfirmed == ["Ward", "Trees"]
  draft.confirm("Ward")
  expect draft.unconfirmed == ["Trees"]
}

test "a block goes after the one that's named, or else last" {
  var draft = Draft {}
  for after in [none, none, some(1), some(99)] { draft.add(:dictionary([]), after: after) }
  expect draft.blocks.map(block => block.id) == [1, 3, 2, 4]
}

test "a draft reads back as it was saved" (draft: Draft) {
  expect json.try_decode<Draft>(json.encode(draft)) == draft
}
