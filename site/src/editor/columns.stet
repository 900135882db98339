// The screen where the editor confirms what each column is.
import icons { Icon }
import ../publish/dictionary
import ../table/fields { Field }
import ../table/guesses
import ../table/roles { Kind, Per, Role }
import ./controls { ColumnSelect }
import ./place
import ./settings { Level, Time, Totals }
import ./work

pub view Columns() {
  live waiting = work.draft.unconfirmed.size

  <main class="sheet">
    <header>
      <hgroup>
        <h1>"What is each column?"</h1>
        <p>"Its kind decides whether it may be added, averaged or neither."</p>
      </hgroup>
      if @waiting > 0 or work.draft.blocks.is_empty() {
        <button class="primary" on.click={confirm_all()}>
          if work.draft.blocks.is_empty() {
            "Confirm all and build the page"
          } else {
            "Confirm all"
          }
        </button>
      }
    </header>
    <dl class="kind-guide">
      for kind in Kind.all {
        <div>
          <dt><span class="pb-kind {kind.name}">{kind.label}</span></dt><dd>{kind.meaning}</dd>
        </div>
      }
    </dl>
    for field in work.dataset.fields key field.name { <ColumnCard field={field}/> }
  </main>
}

fn confirm_all() {
  dataset = work.dataset
  work.change(draft => {
    draft.unconfirmed.clear()
    if draft.blocks.is_empty() { draft.add_starter_blocks(dataset) }
  })

  place.show(:page)
}

view ColumnCard(field: Field) {
  live entry = dictionary.entry_for(work.dataset, field)
  live is_confirmed = not work.draft.unconfirmed.has(field.name)

  fn set_role(role: Role) { work.change(draft => draft.roles[field.name] = role) }

  // To pick a kind is to confirm it.
  fn set_kind(kind: Kind) {
    column = work.table.column(field.name) else panic("a field has a column")
    role = guesses.as_kind(work.table, column, field.role, kind)
    work.change(draft => {
      draft.roles[field.name] = role
      draft.confirm(field.name)
    })
  }

  <section class="column-card" class.is-unconfirmed={not @is_confirmed} aria-label={field.name}>
    <div class="column-name">
      <h2>{field.name}</h2>
      <p class="muted">{@entry.values}</p>
      if not @entry.gaps.is_empty() { <p class="warning">{@entry.gaps}</p> }
      if @is_confirmed {
        <p class="confirmed"><Icon name={icons.check}/>"Confirmed"</p>
      } else {
        <button
          class="small"
          aria-label="Confirm {field.name}"
          on.click={work.change(it => it.confirm(field.name))}
        >
          "Confirm this guess"
        </button>
      }
    </div>
    <div class="column-role">
      <div class="segmented" role="group" aria-label="Kind of {field.name}">
        for kind in Kind.all {
          <button
            aria-label="{field.name} is {kind.label}"
            aria-pressed={kind == field.role.kind}
            on.click={set_kind(kind)}
          >
            {kind.label}
          </button>
        }
      </div>
      <p class="usage">{@entry.usage}</p>
      if caution_for(field) is some(caution) { <p class="alert warning">{caution}</p> }
      if field.role.kind == :rate { <RateFields field={field} on.change={set_role(value)}/> }
      if field.role.kind == :date and guesses.date_order_matters(field.cells) {
        <DateOrder field={field} on.change={set_role(value)}/>
      }
      if not field.guessed_repeats.is_empty() {
        <Repeats field={field} on.change={set_role(value)}/>
      }
      if field.role.kind != :date { <Time field={field} on.change={set_role(value)}/> }
      if field.role.kind == :snapshot { <Level field={field} on.change={set_role(value)}/> }
      <Totals field={field} on.change={set_role(value)}/>
      <Wording field={field} on.change={set_role(value)}/>
    </div>
  </section>
}

fn caution_for(field: Field) -> Str? {
  match field.role.kind {
    :category if field.looks_like_time and field.role.is_time is none =>
      "This looks like dates, so no snapshot will be added across its values."
    :count | :snapshot if field.cells.any(cell => cell.has('%')) =>
      "These are written as percentages, which can't be added. Is this a rate?"
    else => none
  }
}

view RateFields(field: Field, on.change: Role) {
  live parts = work.dataset.names_of(:count) + work.dataset.names_of(:snapshot)

  role = field.role

  <div class="formula">
    <label>
      "Numerator"
      <ColumnSelect
        aria-label="Numerator of {field.name}"
        chosen={role.numerator}
        names={@parts}
        on.pick={on.change(Role { ..role, numerator: value })}
      />
    </label>
    <span aria-hidden="true">"÷"</span>
    <label>
      "Denominator"
      <ColumnSelect
        aria-label="Denominator of {field.name}"
        chosen={role.denominator}
        names={@parts}
        on.pick={on.change(Role { ..role, denominator: value })}
      />
    </label>
    <label>
      "Shown as"
      <select
        aria-label="Scale of {field.name}"
        value={role.per}
        on.change={on.change(Role { ..role, per: value })}
      >
        for per in Per.all { <option value={per.name}>{per.label}</option> }
      </select>
    </label>
  </div>
  if guesses.check_rate(work.table, field.name, role) is some((agreeing, compared)) {
    <p class="agreement {if agreeing == compared { "success" } else { "warning" }}">
      "That gives the table's own figure in {agreeing.with_commas()} of the {compared.with_noun("row", "rows")} that can be checked."
    </p>
  } else {
    <p class="agreement warning">
      "No block can show this rate until both of its parts are chosen."
    </p>
  }
}

view DateOrder(field: Field, on.change: Role) {
  <label class="tick">
    <input
      type="checkbox"
      checked={field.role.is_day_first}
      on.change={on.change(Role { ..field.role, is_day_first: checked })}
    />
    "The day comes first, so 3/9/2026 is in September"
  </label>
}

view Repeats(field: Field, on.change: Role) {
  <label class="tick">
    <input
      type="checkbox"
      checked={field.role.is_equal_by_chance}
      on.change={on.change(Role { ..field.role, is_equal_by_chance: checked })}
    />
    "It isn't repeated: each row has its own value, and they happen to be equal"
  </label>
}

view Wording(field: Field, on.change: Role) {
  <div class="column-words">
    <input
      aria-label="Description of {field.name}"
      placeholder="Describe it for the dictionary"
      value={work.draft.descriptions.get(field.name) else ""}
      on.input={work.change(
        it => it.descriptions[field.name] = value,
        field: "description {field.name}",
      )}
    />
    if field.role.kind is :count | :snapshot
        or field.role.kind == :rate and field.role.per != :hundred {
      <input
        aria-label="Unit of {field.name}"
        placeholder="Unit, or $"
        value={field.role.unit}
        on.change={on.change(Role { ..field.role, unit: value.trim() })}
      />
    }
  </div>
}
