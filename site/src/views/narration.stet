// Tells what has happened, a scene at a time.
import ../session
import ../story/telling { tell }
import ./vignette { Vignette }

pub view Narration() {
  live passage = tell(session.scenes)

  <section class="narration paper" aria-label="The story">
    <Vignette key={session.scenes.size} scene={session.scene}/>
    <div aria-live="polite">
      <article key={session.scenes.size}>
        <h3>{@passage.heading}</h3>
        <p>{@passage.text}</p>
        if not @passage.upshot.is_empty() {
          <p class="upshot tone-{@passage.tone.name}">{@passage.upshot}</p>
        }
      </article>
    </div>
    <footer>
      <button class="ghost" on.click={session.skip()}>"Skip ahead"</button>
      <button class="primary" autofocus on.click={session.read_on()}>"Go on"</button>
    </footer>
  </section>
}
