// Tries every Assembly, to show that you always have something to drop when it's your move.
// If this fails, the programme has changed so that "You have nothing left to drop" can be seen
// there. That's allowed: give the moves that it prints a page test, and correct README.md.
import /site/src/rules/evening { Evening, Move }
import /site/src/rules/programme { Dance }
import ./search { Position, every_move, position }

// Finds moves after which at least this many items are out, with a dance still to play.
fn moves_to_strand(wanted: Int, evening: Evening, edit tried: Set<Position>) -> List<Move>? {
  out = evening.ball.errands.size
  if out >= wanted { return [] }

  // A move drops one item at most.
  moves_before_last = Int(Dance.boulanger) - Int(evening.ball.dance)
  if out + moves_before_last < wanted or not tried.add(position(evening.ball, :assembly)) {
    return none
  }

  for move in every_move {
    if not evening.allows(move) { continue }
    var next = copy evening
    next.play(move)
    if moves_to_strand(wanted, next, edit tried) is some(rest) { return [move] + rest }
  }

  none
}

fn main() -> u8 {
  var tried = Set<Position>()
  if moves_to_strand(2, Evening(), edit tried) is none {
    Log.line("The search is broken: it can't even strand two items.")
    return 1
  }

  tried.clear()
  if moves_to_strand(3, Evening(), edit tried) is some(moves) {
    Log.line("These moves leave nothing to drop: {moves}")
    return 1
  }

  Console.print("Tried every move in {tried.size} positions.")
  0
}
