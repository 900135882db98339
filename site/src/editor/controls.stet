// The fields that the inspector and the column cards share.
import icons { Icon }
import ../rules/refusals { Refusal }
import ./work

// Picks one of `names`. A `chosen` column that isn't among them is still shown, so that the field
// never claims something that isn't so. With a `blank` label, none can be picked too.
pub view ColumnSelect(
  chosen: Text?,
  names: [Text],
  blank: Text? = none,
  on.pick: Text?,
  ...select,
) {
  <select value={chosen} on.change={on.pick(value)} ...>
    if blank is some(label) {
      <option value="">{label}</option>
    } else if chosen is none {
      <option value="" disabled>"Choose a column"</option>
    }
    if chosen is some(name) and not names.has(name) {
      <option value={name} disabled>
        if work.dataset.has(name) { {name} } else { "{name} (vanished)" }
      </option>
    }
    for name in names { <option value={name}>{name}</option> }
  </select>
}

// One of several options. A refused one can't be picked, and gives its reason in place of its hint.
pub view Choice(
  group: HtmlName,
  label: Str,
  hint: Str = "",
  refusal: Refusal?,
  is_chosen: Bool,
  on.pick,
) {
  <label class="choice" class.is-refused={refusal is not none}>
    <input
      type="radio"
      name={group}
      aria-label={label}
      aria-description={refusal?.explanation() else hint}
      checked={is_chosen}
      disabled={refusal is not none}
      on.change={on.pick()}
    />
    <b>{label}</b>
    if refusal is some(reason) {
      <Icon name={icons.ban}/>
      <small>{reason.explanation()}</small>
    } else if not hint.is_empty() {
      <small>{hint}</small>
    }
  </label>
}
