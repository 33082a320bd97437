// The Masquerade's scenes, one for each guest with each of your belongings. As at the Assembly, a
// scene has to suit any room and any hour, and it can't count on what happened last week.
import ../rules/ball { Item }
import ../rules/guests { Guest }

// The words finish a sentence that begins "She has come as".
pub table costume(guest: Guest) -> Str {
  :duchess       => "Queen Elizabeth"
  :dither        => "the Sphinx"
  :lady_pounce   => "Diana the Huntress"
  :admiral       => "Neptune"
  :mrs_broadside => "Justice"
  :captain       => "a highwayman"
  :miss_pounce   => "a shepherdess"
  :doctor        => "Death"
  :vapour        => "her own ghost"
  :lamb          => "the Devil"
  :gloam         => "Night"
  :flint         => "a Sea Dragon"
  :wren          => "Cleopatra"
  :usher         => "the Lord of Misrule"
}

pub table masked_sight(guest: Guest, item: Item) -> Str {
  :duchess       | :handkerchief => """
    The Duchess, as Queen Elizabeth, expects it to be laid over a puddle. On finding that she is
    meant to hold it, she asks who is in charge of the Tower.
    """
  :duchess       | :fan          => """
    The Duchess lifts it to her mask, and for the length of one bar it is 1769 and nobody knows
    where she is. Three elderly gentlemen feel suddenly uneasy.
    """
  :duchess       | :book         => """
    The Duchess finds that it has been printed without her licence. She has been Queen Elizabeth for
    some hours now, and sends to inquire about the author’s ears.
    """
  :dither        | :handkerchief => """
    Lord Dither, who can see very little out of the Sphinx, mops his brow with it through the mask.
    It is the first thing all night that has not asked him a riddle.
    """
  :dither        | :fan          => """
    Lord Dither gets it caught in his paws, and is seen to beckon to eleven ladies. He had been
    assured that nobody proposes to a Sphinx.
    """
  :dither        | :book         => """
    Lord Dither has been going about all night without a riddle, and here are three volumes of them.
    He asks a footman the first sentence, and stumps him.
    """
  :lady_pounce   | :handkerchief => """
    Lady Pounce, as Diana, examines the spoor. Dropped from the left hand, downwind of a baronet,
    and not ten minutes old. There is a poacher in her coverts.
    """
  :lady_pounce   | :fan          => """
    Lady Pounce knows that a girl in a mask may be as pretty as she likes, and that this is the fan
    of one who likes. She looks over her arrows.
    """
  :lady_pounce   | :book         => """
    Lady Pounce reflects that its owner, given one night to be anybody, has chosen to be somebody
    reading. She lowers her bow. One does not shoot a sitting bird.
    """
  :admiral       | :handkerchief => """
    The Admiral gets it on the end of his trident, and finds that Neptune has surrendered. Two
    mermaids and a Turk come over to discuss terms.
    """
  :admiral       | :fan          => """
    The Admiral, as Neptune, has been wanting a wind all night. He raises a fresh gale in the punch
    bowl, and sinks the ladle with all hands.
    """
  :admiral       | :book         => """
    The Admiral turns to the shipwreck, and feels that as Neptune he may take the credit. He goes
    about showing people the place, and saying that it was nothing.
    """
  :mrs_broadside | :handkerchief => """
    Mrs Broadside lifts a corner of her blindfold, and weighs it in the scales of Justice against
    Lady Pounce’s. Yours is the heavier by a hem. Case dismissed.
    """
  :mrs_broadside | :fan          => """
    Mrs Broadside, being Justice, cannot see the cupids, but she can feel that they are there. She
    gives them seven years apiece.
    """
  :mrs_broadside | :book         => """
    Mrs Broadside has the walling-up read over to her, since Justice is blind. She finds that it was
    done under provocation, and awards the widow costs.
    """
  :captain       | :handkerchief => """
    The Captain, as a highwayman, has never before been handed anything without asking. He tries the
    lace through his mask, and offers to spare its owner’s life, or share it.
    """
  :captain       | :fan          => """
    The Captain calls on it to stand and deliver, and it springs open and takes him under the chin.
    He has not met with such resistance since Cheltenham.
    """
  :captain       | :book         => """
    The Captain opens it at the hanging of the highwayman, beside which you have pencilled “Quite
    right.” He loosens his cravat.
    """
  :miss_pounce   | :handkerchief => """
    Miss Pounce has been made to come as a shepherdess, and has already mislaid the sheep. Now here
    is something else that is white and has to be kept clean.
    """
  :miss_pounce   | :fan          => """
    Miss Pounce sets it up for a wicket, and takes guard with her crook. She is nineteen not out
    when her mother begins to turn round.
    """
  :miss_pounce   | :book         => """
    Miss Pounce finds a chapter in which the heroine goes down a rope. She measures the ribbons on
    her crook against the drop from the window, and thinks of you as a sister.
    """
  :doctor        | :handkerchief => """
    Dr Bolus has come as Death, and is tired of being recognized. He hears a faint cough in the
    cambric, and leaves a card in both capacities.
    """
  :doctor        | :fan          => """
    Dr Bolus leans his scythe against the wall, and takes its pulse. It flutters. He would give its
    owner forty years, at two guineas a week.
    """
  :doctor        | :book         => """
    Dr Bolus finds a physician in chapter nine, who is paid only when the patient recovers. He had
    not known that such things were allowed to be printed.
    """
  :vapour        | :handkerchief => """
    Mrs Vapour has come as her own ghost, to see how it suits. She takes it for the first of the
    mourners’, and is touched that you should have started early.
    """
  :vapour        | :fan          => """
    Mrs Vapour had supposed that a ghost would be past feeling draughts. One wave undeceives her.
    She sees that she will have to be buried in flannel.
    """
  :vapour        | :book         => """
    Mrs Vapour reads as far as the apparition, looks up, and meets herself in a pier glass. It is
    the best turn that she has had since Michaelmas.
    """
  :lamb          | :handkerchief => """
    Mr Lamb was too late at the costumier’s, and is the Devil. He has been tempting nobody as
    quietly as he can, and is thankful for something white to hold.
    """
  :lamb          | :fan          => """
    Mr Lamb catches sight of himself with horns and a fan, and finds that the effect is not bad. He
    has never been so frightened in his life.
    """
  :lamb          | :book         => """
    Mr Lamb tucks his tail under his arm and reads of the Abbot’s temptation. He thinks that the
    fiend was most likely lonely, and feels sure that you thought so too.
    """
  :gloam         | :handkerchief => """
    Mr Gloam has come as Night, and has twice been taken for a curtain. He pins it to his breast for
    a moon, and feels that one other soul has been kept awake.
    """
  :gloam         | :fan          => """
    Mr Gloam opens it, and dawn breaks over a painted meadow. As Night, he can only regard this as a
    notice to quit.
    """
  :gloam         | :book         => """
    Mr Gloam finds that a week has brought it to a tenth edition. He draws his stars about him, and
    falls, as Night does, rather heavily.
    """
  :flint         | :handkerchief => """
    Miss Flint has come as a Sea Dragon, correct to the last vertebra, and one of them is working
    loose. She ties it up with this, and it holds like a ligament.
    """
  :flint         | :fan          => """
    Miss Flint tries it as a dorsal fin, and finds that no animal so equipped could have lasted the
    week. She classes its owner accordingly.
    """
  :flint         | :book         => """
    Miss Flint is asked by a passing nun whether it is any good. Being masked, she is able to say
    what she thinks, and is twenty minutes in doing justice to it.
    """
  :wren          | :handkerchief => """
    Miss Wren has come as Cleopatra, in one of the Duchess’s curtains. She supposes that it is
    tribute, and then that it must be a mistake, and thanks it either way.
    """
  :wren          | :fan          => """
    Miss Wren waves it once, and a gentleman fetches her an ice. She waves it again, and he fetches
    another. She begins to see how Egypt was governed.
    """
  :wren          | :book         => """
    Miss Wren has herself rolled up in a carpet, as Cleopatra is entitled to, and takes it in with
    her. It is the first room that she has had to herself.
    """
  :usher         | :handkerchief => """
    Mr Usher is the Lord of Misrule, and has drawn up a timetable for it. He ought to crumple this.
    When nobody is looking, he folds it in three.
    """
  :usher         | :fan          => """
    Mr Usher gives it one abandoned flourish, as his costume requires, and all his bells ring. He
    enters it in the minutes as a riot.
    """
  :usher         | :book         => """
    Mr Usher has suspended eleven by-laws so that the company may run wild, and somebody has used
    the liberty to read. His very bells droop.
    """
}
