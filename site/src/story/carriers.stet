// The small scene that each guest has with each of your belongings at the Assembly. A scene has to
// suit any room and any hour, and a finder as well as someone who is handed the thing.
import ../rules/ball { Item }
import ../rules/guests { Guest }

pub table first_sight(guest: Guest, item: Item) -> Str {
  :duchess       | :handkerchief => """
    The Duchess receives it on the end of her cane, and keeps it there. She has not had a cold
    since 1771, and regards them as a want of character.
    """
  :duchess       | :fan          => """
    The Duchess opens it with a crack that stops the second violin. She ruined a bishop with just
    such a fan, and for a moment she looks almost tender.
    """
  :duchess       | :book         => """
    The Duchess turns it over, looking for the lid. On learning what it is, she observes that the
    French had a great many of these, and look what happened.
    """
  :dither        | :handkerchief => """
    Lord Dither ties a knot in it, to remind himself to pass it on. He then spends a happy quarter
    of an hour wondering what the knot is for.
    """
  :dither        | :fan          => """
    Lord Dither opens it and cannot get it shut. He has been warned that ladies lay traps for him,
    but had not expected anything so mechanical.
    """
  :dither        | :book         => """
    Lord Dither has a book at home, and is delighted to learn that there is another. He admires
    the way that the words go right to the end.
    """
  :lady_pounce   | :handkerchief => """
    Lady Pounce knows a dropped handkerchief when she sees one. She dropped eleven before Sir
    Giles would stoop, and the last had a stone in it.
    """
  :lady_pounce   | :fan          => """
    Lady Pounce prices the sticks, the silk and the tassel without moving her lips. It comes to
    four shillings more than Arabella’s. She will not forget this.
    """
  :lady_pounce   | :book         => """
    Lady Pounce finds that the pages have been cut, and some of them read. “Poor creature,” she
    says, with real pleasure, and strikes you off a list.
    """
  :admiral       | :handkerchief => """
    The Admiral has never in his life held anything white above the waist, and does not mean to
    begin. He conveys it at knee height, under protest.
    """
  :admiral       | :fan          => """
    The Admiral sets it, reefs it and brings it about. He declares it the handiest rig he has seen
    ashore, and puts out nine candles in proving it.
    """
  :admiral       | :book         => """
    The Admiral opens it at the shipwreck, and reads with mounting approval. “Lee shore,” he says
    thickly. “All hands. Served them right.”
    """
  :mrs_broadside | :handkerchief => """
    Mrs Broadside goes straight to the hem, as a magistrate goes to the previous convictions.
    Twenty stitches to the inch. She had thought the art was dead.
    """
  :mrs_broadside | :fan          => """
    Mrs Broadside counts the cupids painted on it, and then the garments. She arrives at five and
    none, and carries it shut.
    """
  :mrs_broadside | :book         => """
    Mrs Broadside lights on the chapter in which the husband is walled up. She reads it twice, and
    makes a small note about the mortar.
    """
  :captain       | :handkerchief => """
    The Captain presses it to his lips, which is how he tests lace. Brussels. He finds that he has
    loved its owner all his life, and asks which one she is.
    """
  :captain       | :fan          => """
    The Captain has been struck with a great many fans, and is a judge of them. This one has reach
    and a good balance. His left ear tingles agreeably.
    """
  :captain       | :book         => """
    The Captain shakes it by the covers, in case of banknotes. Out falls a slip on which you have
    corrected the printer’s errors. He turns quite pale.
    """
  :miss_pounce   | :handkerchief => """
    Miss Pounce notes that it is clean, ironed, and has never been used to rub down a horse. She
    has been hearing about girls like you all her life.
    """
  :miss_pounce   | :fan          => """
    Miss Pounce, believing herself unobserved, takes guard with it and drives a macaroon through
    the window. It is the first time she has smiled since Easter.
    """
  :miss_pounce   | :book         => """
    Miss Pounce puts it on her head from force of habit, and walks six paces. So they make you do
    it too. Her heart goes out to you.
    """
  :doctor        | :handkerchief => """
    Dr Bolus holds it to the light and detects a tendency. With care, and two visits daily, he
    believes that it could be made to last for years.
    """
  :doctor        | :fan          => """
    Dr Bolus reasons that a lady with a fan is either too warm or expects to be. He has a mixture
    for each. It is the same mixture.
    """
  :doctor        | :book         => """
    Dr Bolus has seen reading bring on curiosity, and curiosity go on to questions about the bill.
    He handles it with his own forceps.
    """
  :vapour        | :handkerchief => """
    Mrs Vapour detects lavender water, which she takes herself for sinkings. To think that another
    has sunk! She feels so much better that she has to sit down.
    """
  :vapour        | :fan          => """
    Mrs Vapour gives it one cautious wave, and feels it go straight to her chest. She calls for a
    second shawl and her solicitor.
    """
  :vapour        | :book         => """
    Mrs Vapour reads half a page, and has a palpitation of an entirely new kind. She has been in
    want of one for months, and copies down the title.
    """
  :lamb          | :handkerchief => """
    Mr Lamb finds a very small darn in the corner, and is so moved that he has a sermon out of it,
    under three heads, before he has finished folding it.
    """
  :lamb          | :fan          => """
    Mr Lamb opens it, meets the eye of a cupid, and begs its pardon. He is obliged to think about
    the Thirty-Nine Articles as far as the twenty-sixth.
    """
  :lamb          | :book         => """
    Mr Lamb sees from the spine that it is The Abbot’s Remorse, and rejoices that the young still
    care for church history. Nobody has the heart.
    """
  :gloam         | :handkerchief => """
    Mr Gloam finds it damp. It is only lemonade, but he is four stanzas into “Lines on an Unknown
    Grief” before anyone could have told him.
    """
  :gloam         | :fan          => """
    Mr Gloam searches the painted meadow for a tomb, or at least a blasted oak. There is a lamb in
    it, skipping. He feels that this was aimed at him.
    """
  :gloam         | :book         => """
    Mr Gloam sees that it is in its ninth edition. His own Urns has sold eleven copies, and he
    knows where ten of them are.
    """
  :flint         | :handkerchief => """
    Miss Flint tests the weave, and finds that it would carry two pounds of wet ammonite. She has
    one about her, as it happens, and it does.
    """
  :flint         | :fan          => """
    Miss Flint identifies the sticks as the shin of an ox, sold as ivory. She can think of no use
    for the thing, unless to dust a better bone.
    """
  :flint         | :book         => """
    Miss Flint, who has never heard of the anonymous author, turns at once to page 212 and
    corrects a comma. You have underlined her favourite part.
    """
  :wren          | :handkerchief => """
    Miss Wren has been handed things to hold for nine years, but never one so soft. She allows
    herself eleven seconds’ crying, and is much refreshed.
    """
  :wren          | :fan          => """
    Miss Wren looks over the top of it into a teaspoon, and sees a wicked stranger with fine eyes.
    She looks again, to be sure of disapproving.
    """
  :wren          | :book         => """
    Miss Wren has only ever been allowed to read aloud, and only the Peerage. She gets through two
    chapters in perfect silence, like someone eating a stolen pie.
    """
  :usher         | :handkerchief => """
    Mr Usher folds it in three, as laid down for the handkerchief of an unmarried visitor. He
    wrote the rule in 1798, and had begun to fear it would never come up.
    """
  :usher         | :fan          => """
    Mr Usher measures it against the regulations, and finds it a quarter of an inch inside the
    limit. He does admire daring, when it is permitted.
    """
  :usher         | :book         => """
    Mr Usher has engaged five musicians and lit four hundred candles, and somebody has brought
    something to read. He bears it on a salver, like a head.
    """
}

// A guest who has had their scene with an item makes less of it the next time.
pub table second_sight(guest: Guest) -> Str {
  :duchess       => "“We have met,” says the Duchess to it, and does not offer her hand."
  :dither        => "Lord Dither is struck by the coincidence. He saw one just like it earlier."
  :lady_pounce   => "“Again!” says Lady Pounce, as one professional of another."
  :admiral       => "The Admiral logs it as the same vessel, sighted on a different tack."
  :mrs_broadside => "Mrs Broadside remarks that in her day these things were sewn on."
  :captain       => "The Captain greets it like a creditor, warmly and without stopping."
  :miss_pounce   => "Miss Pounce takes it one-handed, low down on the off side."
  :doctor        => "Dr Bolus notes a relapse, and a weakness of the grip. That will be a guinea."
  :vapour        => "Mrs Vapour knew that it would come back. With her, everything does."
  :lamb          => "Mr Lamb reflects that we all fall, though not generally so often."
  :gloam         => "Mr Gloam finds that he is haunted by it, and is pleased to be haunted."
  :flint         => "Miss Flint records a second specimen, from a slightly later deposit."
  :wren          => "Miss Wren begins to suspect that you do it on purpose, and is thrilled."
  :usher         => "Mr Usher, who is getting to know it well, gives it a slight bow."
}
