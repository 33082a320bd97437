// What's said of the evening afterward.
import ../rules/guests { Guest }

// The guest of higher rank comes first. No other pair of single guests is ever introduced.
pub table notice_of_match(a: Guest, b: Guest) -> Str? {
  :dither      | :captain     => """
    They are to travel in Italy, indefinitely. His lordship has always wanted someone to tell him
    what to do with his money, and the Captain has never been so happy.
    """
  :dither      | :miss_pounce => """
    His lordship has been informed. The bride has already paced out the long gallery at Dither
    Court, and finds it exactly twenty-two yards.
    """
  :captain     | :vapour      => """
    The Captain understands that she cannot last the winter. She will live to be ninety-eight, and
    he will grow very good at cushions.
    """
  :captain     | :wren        => """
    Each believed that the other would be remembered by the Duchess. She has taken over his
    accounts, and he is allowed a shilling on Saturdays.
    """
  :miss_pounce | :flint       => """
    They have taken a cottage at Lyme, where one knocks things out of the cliff and the other
    catches them. Lady Pounce is telling people that it is a school.
    """
  :doctor      | :vapour      => """
    It is thought to be the cheapest way of settling the bill. He has promised to love her in
    sickness, and the rest was not felt to arise.
    """
  :doctor      | :flint       => """
    She once proved that his famous waters come from the laundry. He is advised that a wife cannot
    give evidence, and she likes the shape of his skull.
    """
  :vapour      | :gloam       => """
    He has begun her elegy, and she corrects it every morning at breakfast. They have chosen a
    tomb with a southern aspect.
    """
  :lamb        | :wren        => """
    They will have eighty pounds a year and a damp parlour, and are so happy that it is thought
    rather ill-bred. The Duchess must hold her own pug.
    """
  :gloam       | :flint       => """
    He will not learn until after the wedding who wrote The Abbot’s Remorse. He will live on it,
    bitterly, in great comfort.
    """
  _            | _            => none
}
