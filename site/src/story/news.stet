// What's told as each dance begins.
import ../rules/occasion { Occasion }
import ../rules/programme { Dance }

pub const arrival = """
  You have come to take the waters with a handkerchief, a fan, a novel and no acquaintances.
  You may address nobody, and only Mr Usher, the Master of Ceremonies, may address you.
  But a thing that is dropped must be returned, and its finder must be introduced.
  """

pub const masked_arrival = """
  A week has passed, and nobody has forgotten anything. But behind a mask you are a stranger again,
  and tonight Mr Usher’s office counts for nothing.
  """

pub table departure(occasion: Occasion) -> Str {
  :assembly   => """
    Mr Usher holds up his watch, and the band stops in the middle of a bar. You are carried home in
    a chair, with the satisfaction of knowing that you have not put yourself forward in any way.
    """
  :masquerade => """
    The clock strikes, and the company prepares to unmask and be astonished. You are already in your
    chair, and take particular care on the steps not to drop a slipper.
    """
}

// These don't say how the news turns out, since that depends on what you've done by then.
pub table announcement(occasion: Occasion, dance: Dance) -> Str {
  :assembly   | :minuet    => """
    The band strikes up, and fourteen people take care not to look at you. Lady Pounce has begun
    to walk her daughter past Lord Dither, like a horse at a fair.
    """
  :assembly   | :gavotte   => """
    In the Orangery, Miss Pounce bowls an orange at what she takes for a shrub. It is Miss Flint,
    who returns it with some pace. An introduction can hardly be avoided.
    """
  :assembly   | :cotillion => """
    Lord Dither, turning left with great confidence, treads on his aunt the Duchess, and in
    stepping back to apologize treads on her pug.
    """
  :assembly   | :reel      => """
    Mrs Vapour faints in the Pump Room, having first looked round for somebody. She gets Mr Gloam,
    and it is thought best that they be introduced before he puts her down.
    """
  :assembly   | :interval  => """
    Mr Lamb and Miss Wren, who have gazed at each other across the nave for six years, reach for
    the same muffin. Somebody mentions their names.
    """
  :assembly   | :quadrille => """
    In the Card Room, the Admiral plays the ace of spades, and is surprised to see the Captain
    play it too.
    """
  :assembly   | :waltz     => """
    The waltz is new to Much Ailing, and Lady Pounce has grasped its possibilities. She takes her
    daughter by the sash, and launches her at Lord Dither.
    """
  :assembly   | :boulanger => """
    The last dance. Mr Gloam, asking aloud whether anything endures, is told by Miss Flint that
    teeth do. They exchange cards.
    """
  :masquerade | :minuet    => """
    The band strikes up, disguised as a different band. Fourteen people who have known each other’s
    walk for years go about pretending to wonder.
    """
  :masquerade | :gavotte   => """
    In the Pump Room, a ghost tries to pass through Justice, and finds her solid. Mrs Vapour and Mrs
    Broadside are picked up, sorted out and introduced.
    """
  :masquerade | :cotillion => """
    In the Tea Room, the Admiral and Mr Lamb walk off with each other’s forks. There is nothing for
    it but to introduce the Devil to the deep blue sea.
    """
  :masquerade | :reel      => """
    The Sea Dragon’s tail is caught in the skirts of Night. Miss Flint and Mr Gloam are a quarter of
    an hour behind the pump, getting it out.
    """
  :masquerade | :interval  => """
    On the Terrace, Miss Pounce stops a runaway pug with her crook, at full stretch. The Duchess
    commands that the shepherdess be presented at court.
    """
  :masquerade | :quadrille => """
    Miss Flint, coming upon the Sphinx in the Ballroom, begins to excavate it. She has got down as
    far as Lord Dither before anyone thinks to introduce them.
    """
  :masquerade | :waltz     => """
    On the Terrace, Dr Bolus remarks to a passing ghost that he never saw anybody look so well. It
    is Mrs Vapour.
    """
  :masquerade | :boulanger => """
    The last dance. A highwayman holds up Cleopatra in the middle of the Ballroom, and the whole
    room knows the Captain’s boots and Miss Wren’s apology.
    """
}
