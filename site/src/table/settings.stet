// The three things that the editor says of a column which no guess could be sure of, and what
// becomes of them when that column vanishes. Each is kept in a role.
import ./roles { Role }

// A level depends on its snapshot's column, and on each of the columns that it's a level of.
pub type Setting = totals | time | level(snapshot: Text)

// The settings that depend on a column.
pub fn settings_on(known: Map<Text, Role>, column: Str) -> List<Setting> {
  var found = List<Setting>()
  if known.get(column) is some(role) {
    if not role.totals.is_empty() or not role.not_totals.is_empty() { found.push(:totals) }
    if role.is_time is not none and role.kind != :date { found.push(:time) }
  }

  for name, role in known {
    has_level = role.kind == :snapshot and not role.level_of.is_empty()
    if has_level and (name == column or role.level_of.has(column)) { found.push(:level(name)) }
  }

  found
}

pub fn clear(edit known: Map<Text, Role>, column: Str, setting: Setting) {
  match setting {
    :totals => {
      known[column].totals = []
      known[column].not_totals = []
    }
    :time => known[column].is_time = none
    :level(snapshot) => known[snapshot].level_of = []
  }
}

pub fn without_settings(role: Role) -> Role {
  Role { ..role, totals: [], not_totals: [], is_time: none, level_of: [] }
}

// `role` with the settings of a column and of the one that it replaces. Where the two disagree,
// what she has said of the column itself stands.
pub fn with_settings(role: Role, own: Role, replaced: Role) -> Role {
  decided = Set.of(own.totals + own.not_totals)
  Role {
    ..role,
    totals: own.totals + replaced.totals.filter(value => not decided.has(value)),
    not_totals: own.not_totals + replaced.not_totals.filter(value => not decided.has(value)),
    is_time: own.is_time else replaced.is_time,
    level_of: if own.level_of.is_empty() { replaced.level_of } else { own.level_of },
  }
}
