// The advertisement in the Assembly's paper, where you choose your confidant.
import ../art/heads { Portrait }
import ../art/looks { look_of }
import ../rules/guests { Guest }
import ../session
import ./notebook

pub view Invitation() {
  fn accept(confidant: Guest) {
    session.confide_in(confidant)
    notebook.open_letter()
  }

  <section class="invitation" aria-labelledby="invitation">
    <h3 id="invitation">"You are invited to a Masquerade, this day week"</h3>
    <p>
      "The town will be as you have left it, but in a mask you will be a stranger again, even to "
      "Mr Usher. You may tell one guest your costume, and everything will have to come back to you "
      "that way at first, so look at the chart. " <b>"Who will be your confidant?"</b>
    </p>
    <div class="confidants">
      for guest in session.evening_so_far.confidants() {
        <button class="plain" aria-label="Confide in {guest.mention()}" on.click={accept(guest)}>
          <Portrait look={look_of(guest, :assembly)}/>
          <span>{guest.short_title}</span>
        </button>
      }
    </div>
  </section>
}
