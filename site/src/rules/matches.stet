// What an evening has done to the town's matches.
import ./evening { Evening }
import ./guests { Guest }

// A match that was broken off and made again is a new one.
pub data Matches {
  made: List<(Guest, Guest)>,
  lasted: List<(Guest, Guest)>,
  off: List<(Guest, Guest)>,
}

pub fn matches_of(evening: Evening) -> Matches {
  spec start = evening.scenes[0].ball.society
  spec end = evening.ball.society
  claim every a: Guest {
    every b: Guest {
      stands = Int(a) < Int(b) and end.terms(a, b) == :matched
      never_broke = every scene in evening.scenes { scene.ball.society.terms(a, b) == :matched }
      result.lasted.has((a, b)) == (stands and never_broke)
        and result.made.has((a, b)) == (stands and not never_broke)
        and result.off.has((a, b))
          == (Int(a) < Int(b) and start.terms(a, b) == :matched and not stands)
    }
  }

  standing = evening.ball.society.pairs(:matched)
  Matches {
    made: standing.filter(((a, b)) => not has_lasted(evening, a, b)),
    lasted: standing.filter(((a, b)) => has_lasted(evening, a, b)),
    off: evening.scenes[0].ball.society.pairs(:matched).filter(pair => not standing.has(pair)),
  }
}

fn has_lasted(evening: Evening, a: Guest, b: Guest) -> Bool {
  evening.scenes.all(scene => scene.ball.society.terms(a, b) == :matched)
}
