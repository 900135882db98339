import html
import ../rules/baselines { Baseline, Words }
import ../samples { dataset_of, wards }

fn starter_page() -> Draft {
  var draft = Draft { title: "Wards" }
  draft.add_starter_blocks(dataset_of(wards))
  draft
}

test "the file has every block's tally, and loads nothing" {
  file = export_page(dataset_of(wards), starter_page()) else panic("the page is ready")
  expect file.split_text("<p class=\"pb-tally\">Used ").list().size == 1 + 6
  expect file.contains("<title>Wards</title>") and file.contains(".pb-bars")
  expect not ["<script", "<link", "src=", "url(", "@import"].any(it => file.contains(it))
}

test "nothing that's typed adds a tag to the file" {
  attack = "</title></style><script>alert(1)</script>\"><script>"
  var draft = Draft { ..starter_page(), title: attack, publisher: attack, introduction: attack }
  draft.descriptions["Ward"] = attack
  for edit block in draft.blocks { (block.title, block.caption) = (attack, attack) }
  file = export_page(dataset_of(wards), draft) else panic("the page is ready")
  expect not html.tokens(file).any(token => token is :start(tag) and tag.name == "script")
}

test "a page that needs attention isn't exported" {
  dataset = dataset_of(wards)
  expect export_page(dataset, Draft {}) is none
  expect export_page(dataset, Draft { ..starter_page(), unconfirmed: ["Ward"] }) is none
  expect export_page(dataset_of(wards.replace("Population", "Heads")), starter_page()) is none

  var shrunk = starter_page()
  blank = Words { text: "" }
  shrunk.blocks[0].baseline = Baseline {
    title: blank,
    caption: blank,
    used: 7,
    faults: 0,
    figures: [],
  }

  expect export_page(dataset, shrunk) is none
}

test "a file is named for its page" {
  expect file_stem(Draft { title: " Café permits: 2026/27 " }) == "café-permits-2026-27"
  expect file_stem(Draft { title: "../?" }) == "dataset"
}
