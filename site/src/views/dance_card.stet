// The order of the dances, with the present one picked out. Those that you've moved in are buttons.
import ../rules/programme { Dance }
import ../rules/progress { has_moved_in }
import ../session

pub view DanceCard() {
  live now = session.scene.ball.dance
  live is_over = session.phase == :over

  fn go_back_to(dance: Dance) {
    session.reconsider(dance)
    Window.scroll_to("top")
  }

  <div class="programme">
    <ol class="dance-card" aria-label="The order of the dances">
      for dance in Dance.all {
        is_now = dance == @now and not @is_over
        <li
          class.past={@is_over or Int(dance) < Int(@now)}
          aria-current={if is_now { "step" } else { "false" }}
        >
          if has_moved_in(dance, session.moves) {
            <button
              class="plain dance"
              aria-label="Reconsider the {dance.title}"
              aria-describedby={if session.thwarted.has(dance) { "thwarted" } else { none }}
              on.click={go_back_to(dance)}
            >
              <Billing dance={dance}/>
            </button>
          } else {
            <div class="dance"><Billing dance={dance}/></div>
          }
        </li>
      }
    </ol>
    <p class="hint">
      if not session.moves.is_empty() { "Press a framed dance to change your move in it." }
    </p>
    if not session.thwarted.is_empty() {
      <p id="thwarted" class="footnote">"† Sat out, since what you meant to drop was still out."</p>
    }
  </div>
}

view Billing(dance: Dance) {
  <small>
    {dance.hour} if session.thwarted.has(dance) { <b>" †"</b> }
  </small>
  <span>{dance.title}</span>
}
