// The fields under Columns where the editor says what no guess could be sure of.
import ../publish/wording
import ../table/fields { Field }
import ../table/roles { Role }
import ./controls { ValuePicker }
import ./work

// In a column that isn't a Category, she can only correct what the builder has guessed.
pub view Totals(field: Field, on.change: Role) {
  live values = if field.role.kind == :category {
    Set.of(field.cells).keys().filter(value => not value.is_empty())
  } else {
    field.guessed_totals
  }

  live totals = field.totals()

  if not @values.is_empty() or not @totals.is_empty() {
    <div class="setting">
      <p>"Values that are totals of other rows"</p>
      <ValuePicker
        label="Totals in {field.name}"
        placeholder="Find a value"
        chosen={@totals}
        values={@values}
        on.change={on.change(field.with_totals(value))}
      />
      if wording.name_some(field.role.not_totals) is some(names) {
        <small>"You've unmarked {names}."</small>
      }
    </div>
  }
}

pub view Level(field: Field, on.change: Role) {
  live names = work.dataset.names_of(:category) + work.dataset.names_of(:other)

  if not @names.is_empty() or not field.role.level_of.is_empty() {
    <div class="setting">
      <p>"What it's a level of"</p>
      <ValuePicker
        label="What {field.name} is a level of"
        placeholder="Pick one or more columns"
        chosen={field.role.level_of}
        values={@names}
        on.change={on.change(Role { ..field.role, level_of: value })}
      />
      <small>"Two rows of one date that agree in all of these are never added together."</small>
    </div>
  }
}

// To go back to the builder's guess is to clear the setting.
pub view Time(field: Field, on.change: Role) {
  fn say(is_time: Bool) {
    on.change(Role {
      ..field.role,
      is_time: if is_time == field.looks_like_time { none } else { is_time },
    })
  }

  <div class="setting">
    <label class="tick">
      <input
        type="checkbox"
        aria-label="{field.name} is a time"
        checked={field.is_time()}
        on.change={say(checked)}
      />
      "It's a time, such as a month or a round"
    </label>
    match field.role.is_time {
      some(true) => <small>"You've called it a time, so no snapshot is added across it."</small>
      some(false) => <small>
        "You've said that it's a fact about each thing. A snapshot is added over rows that differ in it only if another Category tells them apart."
      </small>
      none => {}
    }
  </div>
}
