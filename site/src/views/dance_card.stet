// The order of the dances, with the present one picked out.
import ../rules/programme { Dance }
import ../session

pub view DanceCard() {
  live now = session.scene.ball.dance
  live is_over = session.phase == :over

  <ol class="dance-card" aria-label="The order of the dances">
    for dance in Dance.all {
      is_now = dance == @now and not @is_over
      <li
        class.past={@is_over or Int(dance) < Int(@now)}
        aria-current={if is_now { "step" } else { "false" }}
      >
        <small>{dance.hour}</small>
        <span>{dance.title}</span>
      </li>
    }
  </ol>
}
