// The page that an editor is building. The figures that it shows aren't kept here, but are always
// worked out afresh from the table.
import json { Json }
import time
import ../table/datasets { Dataset }
import ../table/guesses
import ../table/roles { Kind, Role }
import ../table/tables { Table }
import ./baselines { Baseline }
import ./choices
import ./questions { Filter, Question, Shape }

pub table BlockKind | label: Str {
  headline          | "Headline"
  ranking           | "Ranking"
  trend             | "Trend"
  dictionary        | "Dictionary"
}

// A dictionary names the columns that it lists.
pub type Content = question(Question) | dictionary(List<Text>)

pub fn Content.kind(self) -> BlockKind {
  :question(question) = self else return :dictionary
  match question.shape {
    :headline => :headline
    :ranking(_) => :ranking
    :trend(_) => :trend
  }
}

pub fn Content.filter(self) -> read Filter? {
  :question(question) = self else return none
  question.filter
}

pub fn Content.names(self, column: Str) -> Bool {
  match self {
    :question(question) => question.names(column)
    :dictionary(columns) => columns.any(name => name == column)
  }
}

// With an empty `title`, the builder writes one. Its flags are worked out from `baseline` and
// `past_values`, which only publish/review.stet changes.
pub data Block {
  key id: Int,
  content: Content,
  title: Text = "",
  caption: Text = "",
  baseline: Baseline? = none,
  // The values of its filter that earlier tables had. They're no part of the baseline, since a
  // block that was broken has none of that.
  past_values: Set<Text> = Set(),
}

// Roles and descriptions outlast their columns, so that they can go to a column's replacement.
pub data Draft {
  title: Text = "",
  publisher: Text = "",
  introduction: Text = "",
  // The month that the page's year starts in.
  year_start: time.Month = 1,
  roles: Map<Text, Role> = Map(),
  unconfirmed: List<Text> = [],
  descriptions: Map<Text, Text> = Map(),
  blocks: List<Block> = [],
}

pub Content is Json
pub Block is Json
pub Draft is Json

// A page with no blocks yet, and a guess at each column for the editor to confirm.
pub fn Draft.start(table: Table) -> Draft {
  roles = Map.of(table.columns, column => (column.name, guesses.guess_role(table, column)))
  Draft { roles, unconfirmed: table.names() }
}

pub fn Draft.heading(self) -> Str {
  if @title.is_blank() { "Untitled dataset" } else { @title.trim() }
}

pub fn Draft.confirm(edit self, column: Str) { @unconfirmed.retain(name => name != column) }

pub fn Draft.block(self, id: Int) -> edit Block? { @blocks.first_where(block => block.id == id) }

// Adds a block after the one with the id `after`, or else at the end, and returns its own id.
pub fn Draft.add(edit self, take content: Content, after: Int? = none) -> ignorable Int {
  id = 1 + (@blocks.map(block => block.id).max() else 0)
  at = @blocks.find_where(block => block.id == after).map(it => it + 1) else @blocks.size
  @blocks.insert(at, Block { id, content })
  id
}

// What a new block of this kind starts as. It's something that the page doesn't show yet, if
// possible, and it's none if the table can't support such a block.
pub fn Draft.suggest(self, dataset: Dataset, kind: BlockKind) -> Content? {
  shape: Shape = match kind {
    :headline => :headline
    :ranking => try choices.new_ranking(dataset)
    :trend => try choices.new_trend(dataset)
    :dictionary => return :dictionary(dataset.fields.map(field => field.name))
  }

  // A column that no such block has comes first, and then one of a kind that none has.
  offered = choices.questions_for(dataset, shape)
  :question(
    try offered.min_by(
      it => (
        @count_like(kind, other => other.measure == it.measure),
        it.measure is none,
        @count_like(kind, other => kind_of(dataset, other) == kind_of(dataset, it)),
      )
    )
  )
}

fn Draft.count_like(self, kind: BlockKind, is_like: fn(Question) -> Bool) -> Int {
  @blocks.count(
    it => it.content.kind() == kind and it.content is :question(other) and is_like(other)
  )
}

fn kind_of(dataset: Dataset, question: Question) -> Kind? {
  dataset.field(try question.measure)?.role.kind
}

// Adds a first set of blocks, as far as the table supports them.
pub fn Draft.add_starter_blocks(edit self, dataset: Dataset) {
  headlines = min(3, choices.questions_for(dataset, :headline).size)
  for kind in List.filled(headlines, BlockKind.headline) + [:trend, :ranking, :dictionary] {
    if @suggest(dataset, kind) is some(content) { @add(content) }
  }
}
