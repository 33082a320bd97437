// What the scripts share, to try many evenings.
import /site/src/rules/ball { Ball, Item }
import /site/src/rules/evening { Move }
import /site/src/rules/guests { Guest }
import /site/src/rules/occasion { Occasion }
import /site/src/rules/programme { Dance, Room }

pub const every_drop: List<Move> =
  Item.all.flat_map(item => Room.all.map(room => Move.drop(item, room)))

pub const every_move: List<Move> = [Move.sit_out] + every_drop

// All that decides where items go from a point in the Assembly, so evenings that agree on it
// needn't both be tried. Talk, matches and opinions make no difference, and the dance settles who
// has been introduced.
pub data Position {
  dance: Dance,
  quarrels: List<(Guest, Guest)>,
  acquaintances: List<Guest>,
  errands: List<(Item, Guest, Guest)>,
}

// `as_far_as` is the last ball that the search cares about. A quarrel between two people who may
// both address you blocks no chain tonight, so a search of the Assembly alone leaves it out, and is
// much shorter. At the Masquerade they're strangers to you again, and it counts.
pub fn position(ball: Ball, as_far_as: Occasion) -> Position {
  society = ball.society
  Position {
    dance: ball.dance,
    quarrels: society.pairs(:quarrelled)
      .filter(((a, b)) => {
        as_far_as == :masquerade or not (society.may_address_you(a) and society.may_address_you(b))
      })
      .sorted_by(((a, b)) => (Int(a), Int(b))),
    acquaintances: Guest.all.filter(guest => society.acquaintances.has(guest)),
    errands: ball.errands.keys()
      .sorted_by(item => ball.errands[item].dropped_at)
      .map(item => (item, ball.errands[item].finder, ball.errands[item].holder)),
  }
}
