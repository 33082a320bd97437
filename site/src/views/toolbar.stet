// The buttons that stand outside the story.
import icons { Icon }
import widgets/dialog
import ../session
import ./by_laws { ByLaws }

pub view Toolbar() {
  var shows_rules = false

  <div class="toolbar">
    <button class="ghost small" on.click={@shows_rules = true}>
      <Icon name={icons.scroll_text}/>"Rules"
    </button>
    <button class="ghost small" disabled={not session.has_season_begun} on.click={session.undo()}>
      <Icon name={icons.undo_2}/>"Undo"
    </button>
    <button
      class="ghost small"
      disabled={not session.has_season_begun}
      on.click={ask_to_start_again()}
    >
      <Icon name={icons.rotate_ccw}/>"Start again"
    </button>
  </div>
  if @shows_rules {
    <ByLaws occasion={session.occasion} on.close={@shows_rules = false}/>
  }
  <dialog.ConfirmDialog/>
}

fn ask_to_start_again() {
  match session.occasion {
    :assembly => ask_to_clear(:assembly)
    :masquerade => ask_to_clear(:masquerade)
  }
}

// What a yes would clear.
pub table Stake | question: Str                 | detail: Str {
  assembly      | "Start the evening again?"    | "Everyone will forget that they ever met you."
  masquerade    | "Start the Masquerade again?" | "You will go back to the Assembly’s paper, and choose a confidant afresh."
  season        | "Begin a new season?"         | "Both the Assembly and the Masquerade will be forgotten."
}

pub action ask_to_clear(stake: Stake) {
  skip if running

  is_sure = await dialog.confirm(
    stake.question,
    detail: stake.detail,
    accept: "Call the carriage",
    decline: "Stay",
  )
  if not is_sure { return }
  match stake {
    :assembly | :season => session.clear_season()
    :masquerade => session.leave_masquerade()
  }
}

// A question is about the game that's showing, so a save in another tab closes it, as "Stay" does.
task close_stale_question {
  restart on session.saves_heard_from_other_tabs

  ask_to_clear.stop()
}
