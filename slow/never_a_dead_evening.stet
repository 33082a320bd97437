// Tries every Assembly that leaves all three items out, and everyone who could be the confidant, to
// show that the Masquerade's news frees something in time for you to drop it. This takes minutes,
// so run it when you change the programme: stet run slow/never_a_dead_evening.stet
import /site/src/rules/ball { Ball, Item }
import /site/src/rules/chain { shortest_chain }
import /site/src/rules/evening { Evening }
import /site/src/rules/guests { Guest }
import /site/src/rules/programme { Dance }
import /test/search { Position, every_move, position }

fn find_empty_handed(evening: Evening, edit tried: Set<Position>, edit midnights: List<Ball>) {
  moves_left = if evening.is_over { 0 } else { Dance.all.size - Int(evening.ball.dance) }
  if evening.ball.errands.size + moves_left < Item.all.size { return }
  if evening.is_over {
    midnights.push(evening.ball)
    return
  }

  if not tried.add(position(evening.ball, :masquerade)) { return }
  for move in every_move {
    if evening.allows(move) {
      find_empty_handed((copy evening).with_move(move), edit tried, edit midnights)
    }
  }
}

// Until something is freed you can only sit out, so the news is all that happens.
fn frees_something(take ball: Ball) -> Bool {
  for dance in Dance.all[1..] {
    _ = ball.begin(dance)
    if ball.errands.any((_, errand) => shortest_chain(ball.society, errand.holder) is not none) {
      return true
    }
  }

  false
}

fn main() -> u8 {
  var tried = Set<Position>(), midnights = List<Ball>()
  find_empty_handed(Evening(), edit tried, edit midnights)
  if midnights.is_empty() {
    Log.line("The search is broken: it can't strand three items.")
    return 1
  }

  // A position leaves out opinions, so any acquaintance is taken for a possible friend.
  for midnight in midnights {
    for guest in Guest.all {
      if midnight.society.may_address_you(guest) and not frees_something(midnight.masked(guest)) {
        ending = position(midnight, :masquerade)
        Log.line("Nothing comes home if you confide in {guest.mention()} after {ending}")
        return 1
      }
    }
  }

  Console.print("Something comes home after each of {midnights.size} such Assemblies.")
  0
}
