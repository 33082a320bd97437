// What an evening has done to the town's matches.
import ./ball { Ball }
import ./evening { Evening }
import ./guests { Guest }

// A match that was broken off and made again is a new one.
pub data Matches {
  made: List<(Guest, Guest)>,
  lasted: List<(Guest, Guest)>,
  off: List<(Guest, Guest)>,
}

pub fn matches_of(evening: Evening) -> Matches {
  claim every pair: (Guest, Guest) {
    stands = is_match(evening.ball, pair)
    never_broke = every scene in evening.scenes { is_match(scene.ball, pair) }
    result.lasted.has(pair) == (stands and never_broke)
      and result.made.has(pair) == (stands and not never_broke)
  }

  claim every pair: (Guest, Guest) {
    result.off.has(pair)
      == (is_match(evening.scenes[0].ball, pair) and not is_match(evening.ball, pair))
  }

  standing = matches_at(evening.ball)
  Matches {
    made: standing.filter(pair => not has_lasted(evening, pair)),
    lasted: standing.filter(pair => has_lasted(evening, pair)),
    off: matches_at(evening.scenes[0].ball).filter(pair => not is_match(evening.ball, pair)),
  }
}

// The higher rank comes first, so that each match is counted once.
fn is_match(ball: Ball, pair: (Guest, Guest)) -> Bool {
  Int(pair.0) <= Int(pair.1) and ball.society.terms(pair.0, pair.1) == :matched
}

fn matches_at(ball: Ball) -> List<(Guest, Guest)> {
  claim every pair: (Guest, Guest) { result.has(pair) == is_match(ball, pair) }

  ball.society.pairs(:matched)
}

fn has_lasted(evening: Evening, pair: (Guest, Guest)) -> Bool {
  evening.scenes.all(scene => is_match(scene.ball, pair))
}
