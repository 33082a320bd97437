// What your aunt says of the evening, at the foot of the newspaper.
import ../rules/ball { Ball }
import ../rules/commissions { Letter, assembly_letter }
import ../rules/programme { Dance }
import ../session
import ../story/aunt

fn score(letter: Letter, ball: Ball) -> Text {
  "{letter.met(ball).size} of {letter.commissions.size}"
}

pub view Reply(ball: Ball) {
  live met = session.letter.met(ball).size
  live missed = session.letter.missed(ball)
  var shows_moves = false

  <section class="reply">
    <h3>"Your aunt replies: {score(session.letter, ball)}"</h3>
    if ball.occasion() == :masquerade {
      <p class="scores">
        "The Assembly: {score(assembly_letter, session.assembly.ball)}. "
        "The Masquerade: {score(session.letter, ball)}."
      </p>
    }
    <p class="verdict">"“{aunt.aunts_reply(ball.occasion(), @met)}”"</p>
    if not @missed.is_empty() {
      <p>"She has underlined what you left undone:"</p>
      <ul class="missed">
        for at, commission in @missed key at {
          <li>{aunt.demand(commission, session.opening.ball)}</li>
        }
      </ul>
    }
    <button class="link" aria-expanded={@shows_moves} on.click={@shows_moves = not @shows_moves}>
      "Ask what she would have done"
    </button>
    if @shows_moves {
      <ol class="moves" aria-label="Your aunt’s moves">
        for at, move in session.letter.moves key at {
          <li>{aunt.instruction(Dance.all[at], move)}</li>
        }
      </ol>
    }
  </section>
}
