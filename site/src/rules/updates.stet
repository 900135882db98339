// Carries a draft over to a new table, and from a column that has vanished to its replacement.
import ../table/guesses
import ../table/roles { Role }
import ../table/settings
import ../table/tables { Column, Table }
import ./drafts { Content, Draft }
import ./questions { Question }

// A column keeps its role, but has to be confirmed again if it no longer looks as it did. No block
// is moved to another column, however alike the two are.
pub fn carry_over(edit draft: Draft, before: Table, after: Table) {
  claim reassigns_nothing(old draft, draft)
  claim every at, block in old draft.blocks { draft.blocks[at].baseline == block.baseline }
  claim every at, block in old draft.blocks { draft.blocks[at].past_values == block.past_values }
  claim every column in after.columns {
    if not (old draft.roles).has(column.name) { draft.unconfirmed.has(column.name) }
  }

  draft.unconfirmed.retain(name => after.names().has(name))
  for column in after.columns {
    invariant every name, _ in draft.roles {
      (old draft.roles).has(name) or draft.unconfirmed.has(name)
    }

    is_as_before =
      draft.roles.get(column.name) is some(role) and looks_as_before(before, after, column, role)
    if not is_as_before { draft.unconfirmed.push_unique(column.name) }
    if not draft.roles.has(column.name) {
      draft.roles[column.name] = guesses.guess_role(after, column)
    }
  }

  // A dictionary of the whole table goes on being one.
  for edit block in draft.blocks {
    if edit block.content is :dictionary(listed) and before.names().all(name => listed.has(name)) {
      for name in after.names() { listed.push_unique(name) }
    }
  }
}

// Every block asks what it did before, of columns that have the same roles. A dictionary may only
// list more.
pub spec fn reassigns_nothing(before: Draft, after: Draft) -> Bool {
  spec keeps_roles = every name, role in before.roles { after.roles.get(name) == role }
  keeps_roles and after.blocks.size == before.blocks.size and every at, block in before.blocks {
    match block.content {
      :question(_) => after.blocks[at].content == block.content
      :dictionary(listed) =>
        after.blocks[at].content is :dictionary(now) and listed.all(name => now.has(name))
    }
  }
}

fn looks_as_before(before: Table, after: Table, column: Column, role: Role) -> Bool {
  earlier = before.column(column.name) else return false
  (past, present) = (guesses.guess_role(before, earlier), guesses.guess_role(after, column))
  past.kind == present.kind
    and past.is_day_first == present.is_day_first
    and past.unit == present.unit
    and needs_date_order(earlier, role) == needs_date_order(column, role)
    and share_at_odds(after, column.name, role) <= share_at_odds(before, column.name, role)
}

// Whether nothing in a column speaks against a role that was confirmed for another.
fn suits(table: Table, name: Str, role: Role) -> Bool {
  column = table.column(name) else return false
  guess = guesses.guess_role(table, column)
  guess.kind == role.kind
    and (guess.unit.is_empty() or guess.unit == role.unit)
    and not needs_date_order(column, role)
    and share_at_odds(table, name, role) == 0.0
}

fn needs_date_order(column: Column, role: Role) -> Bool {
  role.kind == :date and guesses.date_order_matters(column.cells)
}

// The share of a rate's rows in which its formula doesn't give the table's own figure.
fn share_at_odds(table: Table, name: Str, role: Role) -> F64 {
  (agreeing, compared) = guesses.check_rate(table, name, role) else return 0.0
  if compared == 0 { 0.0 } else { F64(compared - agreeing) / F64(compared) }
}

// The columns that the table lacks and that a setting depends on, or that a block needs, itself or
// as part of a rate.
pub fn vanished_columns(draft: Draft, table: Table) -> List<Text> {
  present = table.names()
  draft.roles.keys()
    .filter(name => not present.has(name))
    .filter(
      name => draft.blocks.any(block => needs(draft, block.content, name))
        or not settings.settings_on(draft.roles, name).is_empty()
    )
}

pub fn needs(draft: Draft, content: Content, column: Str) -> Bool {
  if content.names(column) { return true }
  :question(question) = content else return false
  role = draft.roles.get(question.measure else return false) else return false
  role.kind == :rate and (role.numerator == column or role.denominator == column)
}

// Puts the column `to` wherever `from` was used, and moves the settings to it. If the editor hasn't
// confirmed `to`, it's taken to be `from` under a new name, and gets the rest of its role. That
// confirms it, if the role suits its cells. A rate that its new part doesn't give has to be
// confirmed again.
pub fn reassign(edit draft: Draft, table: Table, from: Str, to: Str) {
  claim draft.blocks.size == old draft.blocks.size
  claim if from != to {
    every block in draft.blocks { not block.content.names(from) }
  }

  claim every at, block in old draft.blocks {
    if block.content.names(from) {
      draft.blocks[at].content.names(to)
    } else {
      draft.blocks[at].content == block.content
    }
  }

  claim every at, block in old draft.blocks {
    filters_alike(block.content, draft.blocks[at].content)
      and draft.blocks[at].past_values == block.past_values
  }

  claim if from != to {
    every _, role in draft.roles { role.numerator != from and role.denominator != from }
  }

  // The settings move too.
  claim if from != to {
    every _, role in draft.roles { not role.level_of.has(from) }
  }

  claim every name, role in old draft.roles {
    if name != from and role.level_of.has(from) {
      draft.roles.get(name) is some(now) and now.level_of.has(to)
    }
  }

  claim if from != to and (old draft.roles).get(from) is some(role) {
    draft.roles.get(to) is some(now) and inherits((old draft.roles).get(to), role, now)
  }

  if copy draft.roles.get(from) is some(role) {
    own = copy (draft.roles.get(to) else Role { kind: :other })
    is_waiting = draft.unconfirmed.has(to)
    if is_waiting and own.kind == role.kind and suits(table, to, role) { draft.confirm(to) }
    draft.roles[from] = settings.without_settings(role)
    draft.roles[to] = settings.with_settings(if is_waiting { role } else { own }, own, role)
  }

  if (draft.descriptions.get(to) else "").is_blank()
      and draft.descriptions.get(from) is some(text) {
    draft.descriptions[to] = text
  }

  rename_in_roles(edit draft.roles, from, to)
  for name, role in draft.roles {
    has_new_part = role.numerator == to or role.denominator == to
    if has_new_part and share_at_odds(table, name, role) > 0.0 {
      draft.unconfirmed.push_unique(name)
    }
  }

  for edit block in draft.blocks { block.content = renamed(block.content, from, to) }
}

// Whether they keep or leave out the same values, in whatever column.
spec fn filters_alike(before: Content, after: Content) -> Bool {
  before.filter()?.mode == after.filter()?.mode
    and before.filter()?.values == after.filter()?.values
}

// A replacement has the old column's settings, except where the editor has said otherwise of the
// replacement itself.
spec fn inherits(own: Role?, from: Role, now: Role) -> Bool {
  spec (totals, not_totals) = (own?.totals else [], own?.not_totals else [])
  totals.all(value => now.totals.has(value))
    and from.totals.all(value => now.totals.has(value) or not_totals.has(value))
    and from.not_totals.all(value => now.not_totals.has(value) or totals.has(value))
    and now.is_time == (own?.is_time else from.is_time)
    and (if not from.level_of.is_empty() { not now.level_of.is_empty() })
}

fn rename_in_roles(edit known: Map<Text, Role>, from: Str, to: Str) {
  claim every name: Text {
    known.get(name) == (old known).get(name).map(role => renamed_role(role, from, to))
  }

  for _, edit role in known { role = renamed_role(role, from, to) }
}

fn renamed_role(take role: Role, from: Str, to: Str) -> Role {
  if role.numerator == from { role.numerator = to }
  if role.denominator == from { role.denominator = to }
  role.level_of = renamed_among(role.level_of, from, to)
  role
}

fn renamed(content: Content, from: Str, to: Str) -> Content {
  claim if from != to { not result.names(from) }
  claim if content.names(from) { result.names(to) } else { result == content }
  claim filters_alike(content, result)

  match content {
    :question(question) => :question(renamed_in(copy question, from, to))
    :dictionary(listed) => :dictionary(renamed_among(listed, from, to))
  }
}

fn renamed_among(names: [Text], from: Str, to: Str) -> List<Text> {
  claim if from != to { not result.has(from) }
  claim if names.has(from) { result.has(to) } else { result == names }

  if names.has(to) and from != to { return names.filter(name => name != from) }
  names.map(name => if name == from { Text(to) } else { name })
}

fn renamed_in(take question: Question, from: Str, to: Str) -> Question {
  if question.measure == from { question.measure = to }
  if question.date == from { question.date = to }
  if edit question.shape is :ranking(ranking) and ranking.category == from { ranking.category = to }
  if edit question.filter is some(filter) and filter.column == from { filter.column = to }
  question
}
