// What's told as each dance begins.
import ../rules/programme { Dance }

pub const arrival = """
  You have come to take the waters with a handkerchief, a fan, a novel and no acquaintances.
  You may address nobody, and only Mr Usher, the Master of Ceremonies, may address you.
  But a thing that is dropped must be returned, and its finder must be introduced.
  """

pub const departure = """
  Mr Usher holds up his watch, and the band stops in the middle of a bar. You are carried home in
  a chair, with the satisfaction of knowing that you have not put yourself forward in any way.
  """

// These don't say how the news turns out, since that depends on what you've done by then.
pub table announcement(dance: Dance) -> Str {
  :minuet    => """
    The band strikes up, and fourteen people take care not to look at you. Lady Pounce has begun
    to walk her daughter past Lord Dither, like a horse at a fair.
    """
  :gavotte   => """
    In the Orangery, Miss Pounce bowls an orange at what she takes for a shrub. It is Miss Flint,
    who returns it with some pace. An introduction can hardly be avoided.
    """
  :cotillion => """
    Lord Dither, turning left with great confidence, treads on his aunt the Duchess, and in
    stepping back to apologize treads on her pug.
    """
  :reel      => """
    Mrs Vapour faints in the Pump Room, having first looked round for somebody. She gets Mr Gloam,
    and it is thought best that they be introduced before he puts her down.
    """
  :interval  => """
    Mr Lamb and Miss Wren, who have gazed at each other across the nave for six years, reach for
    the same muffin. Somebody mentions their names.
    """
  :quadrille => """
    In the Card Room, the Admiral plays the ace of spades, and is surprised to see the Captain
    play it too.
    """
  :waltz     => """
    The waltz is new to Much Ailing, and Lady Pounce has grasped its possibilities. She takes her
    daughter by the sash, and launches her at Lord Dither.
    """
  :boulanger => """
    The last dance. Mr Gloam, asking aloud whether anything endures, is told by Miss Flint that
    teeth do. They exchange cards.
    """
}
