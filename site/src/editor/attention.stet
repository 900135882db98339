// Lists what has to be dealt with before the page can be exported.
import icons { Icon }
import ../publish/review { Status }
import ../publish/wording
import ../rules/updates
import ./controls { ColumnSelect }
import ./outline
import ./place
import ./work

live vanished = updates.vanished_columns(work.draft, work.table)
live flagged = work.draft.blocks.filter(block => work.status(block.id) != :ready)

// The unconfirmed columns count as one thing.
pub live count = @flagged.size + min(work.draft.unconfirmed.size, 1)

// `on.leave` is sent when the editor follows a link to somewhere else in the builder.
pub view AttentionList(on.leave) {
  <ul class="attention-list" tabindex="-1">
    for name in @vanished { <VanishedColumn name={name}/> }
    if wording.name_some(work.draft.unconfirmed) is some(names) {
      <li>
        <Icon name={icons.circle_help}/>
        <button
          class="link"
          on.click={
            on.leave()
            place.show(:columns)
          }
        >
          "Confirm {names}"
        </button>
      </li>
    }
    for block in @flagged {
      status = work.status(block.id)
      <li class="flagged">
        <StatusIcon status={status}/>
        <div>
          <button
            class="link"
            on.click={
              on.leave()
              place.go_to(block.id)
            }
          >
            {outline.name_of(block)}
          </button>
          <small>
            match status {
              :broken(problem) => "{problem.explanation()}"
              :to_check(notices) => "{notices.join(" ")}"
              :ready => {}
            }
          </small>
        </div>
      </li>
    }
  </ul>
}

pub view StatusIcon(status: Status) {
  match status {
    :broken(_) => <span class="status-icon danger" role="img" aria-label="Broken">
      <Icon name={icons.unlink}/>
    </span>
    :to_check(_) => <span class="status-icon warning" role="img" aria-label="To check">
      <Icon name={icons.eye}/>
    </span>
    :ready => {}
  }
}

view VanishedColumn(name: Str) {
  var picked: Text? = none

  // A column that's new is the likeliest replacement, but the editor still has to say so.
  live candidates = work.table.names().sorted_by(it => not work.draft.unconfirmed.has(it))
  live suggestion: Text? = if work.draft.unconfirmed is [only] { only } else { none }
  live replacement = if @picked is some(it) and work.dataset.has(it) {
    @picked
  } else {
    @suggestion
  }

  live users = work.draft.blocks.count(block => updates.needs(work.draft, block.content, name))

  fn reassign() {
    to = copy (@replacement else return)
    table = work.table
    work.change(draft => updates.reassign(edit draft, table, name, to))
  }

  <li class="vanished">
    <p><b>"“{name}” has vanished."</b>" Reassign its {@users.with_noun("block", "blocks")} to"</p>
    <ColumnSelect
      aria-label="Replacement for {name}"
      chosen={@replacement}
      names={@candidates}
      on.pick={@picked = value}
    />
    <button
      class="primary"
      aria-label="Reassign {name}"
      disabled={@replacement is none}
      on.click={reassign()}
    >
      "Reassign"
    </button>
  </li>
}
