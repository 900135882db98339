// The fields that say which rows a block keeps.
import widgets/toasts
import ../rules/questions { Filter, FilterMode }
import ./controls { ColumnSelect, ValuePicker }
import ./work

pub view FilterFields(filter: Filter?, on.change: Filter?) {
  live categories = work.dataset.names_of(:category)

  if filter is not none or not @categories.is_empty() {
    <div class="filter">
      <div class="pair">
        <label>
          "Only rows where"
          <ColumnSelect
            chosen={filter?.column}
            names={@categories}
            blank="No filter"
            on.pick={on.change(filter_on(value, filter))}
          />
        </label>
        if filter is some(chosen) {
          <select
            aria-label="Is or is not"
            value={chosen.mode}
            on.change={on.change(Filter { ..chosen, mode: value })}
          >
            for mode in FilterMode.all { <option value={mode.name}>{mode.label}</option> }
          </select>
        }
      </div>
      if filter is some(chosen) {
        <FilterValues
          key={chosen.column}
          column={chosen.column}
          chosen={chosen.values}
          on.change={on.change(Filter(chosen.column, value, mode: chosen.mode))}
        />
      }
    </div>
  }
}

// It never sends an empty list.
view FilterValues(column: Str, chosen: Set<Text>, on.change: List<Text>) {
  live values = values_of(column)
  live offered = Set.of(@values)

  // The last chip has no ×, but Backspace still asks to remove it.
  fn change(picked: [Text]) {
    if picked.is_empty() {
      toasts.show("A filter's last value can't be removed.")
    } else {
      on.change(picked)
    }
  }

  <div class="setting" class.has-one={chosen.size == 1}>
    <ValuePicker
      label="Filter values"
      placeholder="Add a value"
      chosen={chosen.keys()}
      values={@values}
      without_rows={chosen.difference(@offered)}
      on.change={change(value)}
    />
    if @values.size > controls.values_shown {
      <small>"Type to find any of its {@values.size.with_commas()} values."</small>
    }
    if chosen.size == 1 {
      <small>"To remove this value, add another first, or choose No filter."</small>
    }
  </div>
}

fn values_of(column: Str) -> List<Text> {
  work.dataset.values_of(work.dataset.field(column) else return []).sorted()
}

// The values that the new column has too are kept. If it has some of a vanished column's, it's
// likely to be that one under a new name, so they're all kept, as they are by a reassignment.
fn filter_on(column: Text?, before: Filter?) -> Filter? {
  name = try column
  values = values_of(name)
  first = [Text(values.first() else "")]
  earlier = before else return Filter(name, first)
  shared = earlier.values.intersection(Set.of(values))
  if shared.is_empty() { return Filter(name, first, mode: earlier.mode) }
  is_renamed = not work.dataset.has(earlier.column)
  Filter { ..earlier, column: name, values: if is_renamed { earlier.values } else { shared } }
}
