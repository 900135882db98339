// Lists what has to be dealt with before the page can be exported.
import icons { Icon }
import ../publish/review { Status }
import ../publish/wording
import ../rules/updates
import ../table/settings { Setting }
import ./controls { ColumnSelect }
import ./outline
import ./place
import ./work

pub live vanished = updates.vanished_columns(work.draft, work.table)
live flagged = work.draft.blocks.filter(block => work.status(block.id) != :ready)

// The unconfirmed columns count as one thing.
pub live count = @flagged.size + min(work.draft.unconfirmed.size, 1)

// `on.leave` is sent when the editor follows a link to somewhere else in the builder.
pub view AttentionList(on.leave) {
  <ul class="attention-list" tabindex="-1">
    for name in @vanished { <VanishedColumn name={name}/> }
    if wording.name_some(work.draft.unconfirmed) is some(names) {
      <li>
        <Icon name={icons.circle_help}/>
        <button
          class="link"
          on.click={
            on.leave()
            place.show(:columns)
          }
        >
          "Confirm {names}"
        </button>
      </li>
    }
    for block in @flagged {
      status = work.status(block.id)
      <li class="flagged">
        <StatusIcon status={status}/>
        <div>
          <button
            class="link"
            on.click={
              on.leave()
              place.go_to(block.id)
            }
          >
            {outline.name_of(block)}
          </button>
          <small>
            match status {
              :broken(problem) => "{problem.explanation()}"
              :to_check(notices) => "{notices.join(" ")}"
              :ready => {}
            }
          </small>
        </div>
      </li>
    }
  </ul>
}

pub view StatusIcon(status: Status) {
  match status {
    :broken(_) => <span class="status-icon danger" role="img" aria-label="Broken">
      <Icon name={icons.unlink}/>
    </span>
    :to_check(_) => <span class="status-icon warning" role="img" aria-label="To check">
      <Icon name={icons.eye}/>
    </span>
    :ready => {}
  }
}

view VanishedColumn(name: Str) {
  var picked: Text? = none

  // A column that's new is the likeliest replacement, but the editor still has to say so.
  live candidates = work.table.names().sorted_by(it => not work.draft.unconfirmed.has(it))
  live suggestion: Text? = if work.draft.unconfirmed is [only] { only } else { none }
  live replacement = if @picked is some(it) and work.dataset.has(it) {
    @picked
  } else {
    @suggestion
  }

  live users = work.draft.blocks.count(block => updates.needs(work.draft, block.content, name))

  live dependents = settings.settings_on(work.draft.roles, name)

  fn reassign() {
    to = copy (@replacement else return)
    table = work.table
    work.change(draft => updates.reassign(edit draft, table, name, to))
  }

  <li class="vanished">
    <p>
      <b>"“{name}” has vanished."</b>" Reassign its {describe_uses(@users, @dependents.size)} to"
    </p>
    <ColumnSelect
      aria-label="Replacement for {name}"
      chosen={@replacement}
      names={@candidates}
      on.pick={@picked = value}
    />
    <button
      class="primary"
      aria-label="Reassign {name}"
      disabled={@replacement is none}
      on.click={reassign()}
    >
      "Reassign"
    </button>
    for at, setting in @dependents key at {
      words = describe_setting(name, setting) else continue
      <p class="lost-setting">
        "{words}. "
        <button
          class="link"
          aria-label="Clear: {words}"
          on.click={work.change(draft => settings.clear(edit draft.roles, name, setting))}
        >
          "Clear this setting"
        </button>
      </p>
    }
  </li>
}

fn describe_uses(block_count: Int, setting_count: Int) -> Text {
  uses = [(block_count, "block", "blocks"), (setting_count, "setting", "settings")]
  uses
    .filter(it => it.0 > 0)
    .map(((number, one, many)) => number.with_noun(one, many))
    .join(" and ")
}

fn describe_setting(column: Str, setting: Setting) -> Text? {
  role = try work.draft.roles.get(if setting is :level(snapshot) { snapshot } else { column })
  match setting {
    :totals => {
      parts = [("totals", role.totals), ("values that aren't totals", role.not_totals)].filter_map(
        ((noun, values)) => "{noun}: {try wording.name_some(values)}"
      )
      "“{column}” has {parts.join(", and ")}"
    }
    :time => if role.is_time == true { "“{column}” is a time" } else { "“{column}” isn't a time" }
    :level(snapshot) => "“{snapshot}” is a level of “{role.level_of.join("” and “")}”"
  }
}
