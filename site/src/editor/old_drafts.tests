// Drafts as earlier releases saved them. Editors still have such drafts, so these have to keep
// their old forms when the saved types change.

// From before a column had totals, a level or a setting as a time.
pub const before_settings: Str = embed "old_drafts/before_settings.json"

// A headline of Trees, from before there were periods.
pub const before_periods: Str = embed "old_drafts/before_periods.json"

// A headline of Requests where Ward is North, from when a filter had one value. Its table is
// `samples.three_wards`.
pub const one_filter_value: Str = embed "old_drafts/one_filter_value.json"

// A headline that has gone from 200 to 220, from when its title and caption were noted as one text.
pub const joined_words: Str = embed "old_drafts/joined_words.json"

// The same, except that the 200 was noted for those words alone.
pub const joined_words_with_figures: Str = embed "old_drafts/joined_words_with_figures.json"

// A page called Trees, from before there was a limit on cells. It's too long to keep as a file.
pub fn too_many_cells() -> Text {
  names = List.filled_by(100, at => "c{at}").join(",")
  source = "{names}{`\n1`.repeat(30_001)}"
  `{"source":"` + source + `","draft":{"title":"Trees"}}`
}
