// What's said of the evening afterward.
import ../rules/guests { Guest }

// The guest of higher rank comes first. No other pair of single guests is ever introduced.
pub table notice_of_match(a: Guest, b: Guest) -> Str? {
  :dither      | :captain     => """
    They are to travel in Italy, indefinitely. His lordship has always wanted someone to tell him
    what to do with his money, and the Captain has never been so happy.
    """
  :dither      | :miss_pounce => """
    His lordship has been informed. The bride has already paced out the long gallery at Dither
    Court, and finds it exactly twenty-two yards.
    """
  :dither      | :flint       => """
    She has found a plesiosaur under the south lawn at Dither Court, and this seemed the quickest
    way to get it out. He is allowed to hold the little brush.
    """
  :captain     | :vapour      => """
    The Captain understands that she cannot last the winter. She will live to be ninety-eight, and
    he will grow very good at cushions.
    """
  :captain     | :wren        => """
    Each believed that the other would be remembered by the Duchess. She has taken over his
    accounts, and he is allowed a shilling on Saturdays.
    """
  :miss_pounce | :flint       => """
    They have taken a cottage at Lyme, where one knocks things out of the cliff and the other
    catches them. Lady Pounce is telling people that it is a school.
    """
  :doctor      | :vapour      => """
    It is thought to be the cheapest way of settling the bill. He has promised to love her in
    sickness, and the rest was not felt to arise.
    """
  :doctor      | :flint       => """
    She once proved that his famous waters come from the laundry. He is advised that a wife cannot
    give evidence, and she likes the shape of his skull.
    """
  :vapour      | :gloam       => """
    He has begun her elegy, and she corrects it every morning at breakfast. They have chosen a
    tomb with a southern aspect.
    """
  :lamb        | :wren        => """
    They will have eighty pounds a year and a damp parlour, and are so happy that it is thought
    rather ill-bred. The Duchess must hold her own pug.
    """
  :gloam       | :flint       => """
    He will not learn until after the wedding who wrote The Abbot’s Remorse. He will live on it,
    bitterly, in great comfort.
    """
  _            | _            => none
}

// For a match from the Assembly that has lasted through the Masquerade.
pub table notice_a_week_on(a: Guest, b: Guest) -> Str? {
  :dither      | :captain     => """
    They have got as far as Dover, twice. His lordship keeps coming back for things, and the Captain
    for things to sell.
    """
  :dither      | :miss_pounce => """
    His lordship has now been told the date, and has tied a knot in something. He is shaping well as
    a long stop.
    """
  :captain     | :vapour      => """
    She has rallied. The Captain has carried the footstool for seven days, and was heard on Thursday
    to ask the age of her mother, who is living.
    """
  :captain     | :wren        => """
    She has been through his debts, and found that two tailors owe him money. He follows her about
    with a look of superstitious dread.
    """
  :miss_pounce | :flint       => """
    The cottage has lost a wall, to a full toss, and gained a crocodile. Neither lady has noticed
    the weather.
    """
  :doctor      | :vapour      => """
    Now that he cannot charge for it, he finds her a good deal better. She is bearing this as well
    as can be expected.
    """
  :doctor      | :flint       => """
    She has measured his head, and he has listened to her chest. Each is privately preparing a
    paper.
    """
  :vapour      | :gloam       => """
    The elegy has reached a ninth canto, and she has had to put off dying until it is finished. Both
    are looking wonderfully ill.
    """
  :lamb        | :wren        => """
    They have been engaged for a week, and have already got to Christian names. He is to try hers on
    Sunday.
    """
  :gloam       | :flint       => """
    He has read her the whole of Urns, and she has dated it. He is alarmed to find that he has put
    on two pounds.
    """
  _            | _            => none
}
