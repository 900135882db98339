// The fields that the inspector and the column cards share.
import icons { Icon }
import unicode
import widgets/combobox { Option }
import ../rules/refusals { Refusal }
import ./work

// Picks one of `names`. A `chosen` column that isn't among them is still shown, so that the field
// never claims something that isn't so. With a `blank` label, none can be picked too.
pub view ColumnSelect(
  chosen: Text?,
  names: [Text],
  blank: Text? = none,
  on.pick: Text?,
  ...select,
) {
  <select value={chosen} on.change={on.pick(value)} ...>
    if blank is some(label) {
      <option value="">{label}</option>
    } else if chosen is none {
      <option value="" disabled>"Choose a column"</option>
    }
    if chosen is some(name) and not names.has(name) {
      <option value={name} disabled>
        if work.dataset.has(name) { {name} } else { "{name} (vanished)" }
      </option>
    }
    for name in names { <option value={name}>{name}</option> }
  </select>
}

pub const values_shown = 50

// Picks several of `values`. Those and the chosen ones may be thousands, so it lists only the best
// matches, and has chips for only the last that were chosen. The others are found by typing.
pub view ValuePicker(
  label: Str,
  placeholder: Str,
  chosen: [Text],
  values: [Text],
  without_rows: Set<Text> = Set(),
  on.change: List<Text>,
) {
  var query = ""
  live chips = chosen.last_items(values_shown).list()
  live hidden = Set.of(chosen[..chosen.size - @chips.size])
  live listed = best_matches(Set.of(values + chosen).keys(), @chips, @query)

  fn change(options: [Option]) {
    picked = Set.of(options.map(option => option.value))
    kept = @hidden.keys().filter(it => not picked.has(it))
    on.change(kept + picked.keys().filter(it => not @hidden.has(it)))
  }

  <combobox.MultiSelect
    aria-label={label}
    placeholder={placeholder}
    no_options="Nothing else matches."
    chosen={@chips.map(it => Option {
      value: it,
      label: if without_rows.has(it) { "{it} (no rows)" } else { it },
    })}
    options={@listed.map(it => Option {
      value: it,
      label: if @hidden.has(it) { "Remove {it}" } else { it },
    })}
    on.search={@query = value}
    on.change={change(value)}
  />
  if not @hidden.is_empty() {
    <small>"And {@hidden.size.with_commas()} more. Type to find one."</small>
  }
}

// The shortest come first, so a value that's typed in full is always listed.
fn best_matches(values: [Text], chosen: [Text], query: Str) -> List<Text> {
  (taken, wanted) = (Set.of(chosen), unicode.lower(query.trim()))
  var found = values.filter(value => not taken.has(value))
  if not wanted.is_empty() {
    found = found.filter(it => unicode.lower(it).contains(wanted)).sorted_by(it => it.size)
  }

  found.first_items(values_shown)
}

// One of several options. A refused one can't be picked, and gives its reason in place of its hint.
pub view Choice(
  group: HtmlName,
  label: Str,
  hint: Str = "",
  refusal: Refusal?,
  is_chosen: Bool,
  on.pick,
) {
  <label class="choice" class.is-refused={refusal is not none}>
    <input
      type="radio"
      name={group}
      aria-label={label}
      aria-description={refusal?.explanation() else hint}
      checked={is_chosen}
      disabled={refusal is not none}
      on.change={on.pick()}
    />
    <b>{label}</b>
    if refusal is some(reason) {
      <Icon name={icons.ban}/>
      <small>{reason.explanation()}</small>
    } else if not hint.is_empty() {
      <small>{hint}</small>
    }
  </label>
}
