// The buttons that stand outside the story.
import icons { Icon }
import widgets/dialog
import ../session
import ./by_laws { ByLaws }

pub view Toolbar() {
  var shows_rules = false

  <div class="toolbar">
    <button class="ghost small" on.click={@shows_rules = true}>
      <Icon name={icons.scroll_text}/>"Rules"
    </button>
    <button class="ghost small" disabled={not session.has_moved} on.click={session.undo()}>
      <Icon name={icons.undo_2}/>"Undo"
    </button>
    <button
      class="ghost small"
      disabled={not session.has_moved}
      on.click={await ask_to_start_again()}
    >
      <Icon name={icons.rotate_ccw}/>"Start again"
    </button>
  </div>
  if @shows_rules {
    <ByLaws occasion={session.occasion} on.close={@shows_rules = false}/>
  }
  <dialog.ConfirmDialog/>
}

fn ask_to_start_again() {
  match session.occasion {
    :assembly => await ask_to_restart_assembly()
    :masquerade => await ask_to_leave_masquerade()
  }
}

fn ask_to_leave_masquerade() {
  is_sure = await dialog.confirm(
    "Start the Masquerade again?",
    detail: "You will go back to the Assembly’s paper, and choose a confidant afresh.",
    accept: "Call the carriage",
    decline: "Stay",
  )
  if is_sure { session.leave_masquerade() }
}

pub fn ask_for_new_season() {
  is_sure = await dialog.confirm(
    "Begin a new season?",
    detail: "Both the Assembly and the Masquerade will be forgotten.",
    accept: "Call the carriage",
    decline: "Stay",
  )
  if is_sure { session.start_again() }
}

fn ask_to_restart_assembly() {
  is_sure = await dialog.confirm(
    "Start the evening again?",
    detail: "Everyone will forget that they ever met you.",
    accept: "Call the carriage",
    decline: "Stay",
  )
  if is_sure { session.start_again() }
}
