// What the page, the house and the newspaper call things at each ball.
import ../rules/occasion { Occasion }

pub table subtitle(occasion: Occasion) -> Str {
  :assembly   => "An evening at the Assembly Rooms, Much Ailing"
  :masquerade => "A week later: the Masquerade at Much Ailing"
}

// The words on the front of the house.
pub table inscription(occasion: Occasion) -> Str {
  :assembly   => "ASSEMBLY ROOMS"
  :masquerade => "MASQUERADE"
}

pub table special_edition(occasion: Occasion) -> Str? {
  :assembly   => none
  :masquerade => "Masquerade Extraordinary"
}

// How the newspaper refers to you, as its report begins.
pub table heroine(occasion: Occasion) -> Str {
  :assembly   => "A young lady, a stranger to the town,"
  :masquerade => "A lady in a gold mask, whose manner of losing things seemed familiar,"
}

pub table matches_heading(occasion: Occasion) -> Str {
  :assembly   => "Matches"
  :masquerade => "New matches"
}

pub table friends_heading(occasion: Occasion) -> Str {
  :assembly   => "Her new friends"
  :masquerade => "Her friends"
}
