// The rules of the game, as Mr Usher has posted them in the vestibule.
import widgets/dialog
import ../rules/guests { Guest }
import ../rules/occasion { Occasion }

const for_the_assembly: List<Text> = [
  """
    That a stranger shall address nobody. She may be addressed by the Master of Ceremonies, and by
    those who have been introduced to her.
    """,
]

const for_the_masquerade: List<Text> = [
  """
    That a mask is a stranger, and shall address nobody. She may be addressed by her confidant, and
    by those who are introduced to her tonight; and by the Master of Ceremonies only if he be one of
    these.
    """,
  """
    That the company shall stand with each other as at the close of the Assembly, in all their
    introductions, quarrels, rumours and matches; and shall keep their opinions of her until they
    next hold something of hers.
    """,
  """
    That an article still out from the Assembly shall stay with its holder until a way opens, and
    count as dropped before any tonight; and that upon its return, whoever found it there shall be
    introduced to her.
    """,
]

const for_both: List<Text> = [
  """
    That she may drop one article in each dance, and that whoever stands nearest shall find it.
    """,
  """
    That it shall go back to her by the shortest chain of persons who have been introduced and are
    on speaking terms. Where two ways are equal, it is handed to the higher rank.
    """,
  """
    That upon its return, the finder shall be introduced to her.
    """,
  """
    That if there be no way back, the holder shall keep it until there is; and that articles which
    are freed together shall go back in the order that they were dropped, but after the one that she
    has just let fall.
    """,
  """
    That all shall judge her by the last thing of hers that came into their hands. An acquaintance
    who thinks well of her is a friend.
    """,
  """
    That two unattached persons seen passing an article shall be talked of; and if they are talked
    of already, or it be a handkerchief, it is a match.
    """,
  """
    That a match shall end all other talk of either party, and leave those concerned on speaking
    terms; and that if the match be broken off, the talk shall not revive, but must be earned afresh.
    """,
  """
    That the finder of a fan shall quarrel with the next to take it, match or no match; and that
    the finder of a book shall forgive everybody.
    """,
]

table by_laws(occasion: Occasion) -> List<Text> {
  :assembly   => for_the_assembly + for_both
  :masquerade => for_the_masquerade + for_both
}

pub view ByLaws(occasion: Occasion, on.close) {
  <dialog.Dialog
    class="by-laws paper"
    aria-label="Rules of the {occasion.title}"
    on.close={on.close()}
  >
    <h2 tabindex="-1" autofocus>"Rules of the {occasion.title}"</h2>
    <ol>
      // The span hugs the words, so a test can see where they start.
      for by_law in by_laws(occasion) { <li><span>{by_law}</span></li> }
    </ol>
    <p class="postscript">
      "To change one move, press its dance on the dance card, and your later moves will be played "
      "again for you."
    </p>
    <h2>"Order of precedence"</h2>
    <ol class="precedence">
      for guest in Guest.all { <li><span>{guest.title}</span></li> }
    </ol>
    <button class="primary" on.click={on.close()}>"Quite so"</button>
  </dialog.Dialog>
}
