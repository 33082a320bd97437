// The buttons that stand outside the story.
import icons { Icon }
import widgets/dialog
import ../session

pub view Toolbar() {
  <div class="toolbar">
    <button class="ghost small" disabled={not session.has_moved} on.click={session.undo()}>
      <Icon name={icons.undo_2}/>"Undo"
    </button>
    <button
      class="ghost small"
      disabled={not session.has_moved}
      on.click={await ask_to_start_again()}
    >
      <Icon name={icons.rotate_ccw}/>"Start again"
    </button>
  </div>
  <dialog.ConfirmDialog/>
}

fn ask_to_start_again() {
  is_sure = await dialog.confirm(
    "Start the evening again?",
    detail: "Everyone will forget that they ever met you.",
    accept: "Call the carriage",
    decline: "Stay",
  )
  if is_sure { session.start_again() }
}
