// Says which dance you're reconsidering, and what you did in it.
import ../rules/ball { Ball }
import ../rules/evening { Move }
import ../rules/programme { Dance }
import ../session

fn recall(move: Move, ball: Ball) -> Text {
  match move {
    :sit_out => "You sat it out."
    :drop(item, room) if ball.errands.get(item) is some(errand) => "You meant to drop the {item.name} {room.place}, but it was still with {errand.holder.mention()}, so you sat it out."
    :drop(item, room) => "You dropped the {item.name} {room.place}."
  }
}

// It takes the focus, so that it's read out, and the house is next in order.
pub view Reminder(dance: Dance) {
  <section class="reminder" aria-labelledby="reminder" tabindex="-1" autofocus>
    <p id="reminder">
      <b>"Reconsidering the {dance.title}."</b>
      " {recall(session.moves[Int(dance)], session.evening_so_far.ball)}"
    </p>
    <button class="small" on.click={session.leave_as_it_was()}>"Leave it as it was"</button>
  </section>
}
