// Plays random seasons, to show that your aunt's letters for the Masquerade aren't met by luck:
// fewer than 1 in 100 may be, whether the evening is played at random or sat out.
import random { Rng }
import /site/src/rules/evening { Evening, Move }
import /site/src/rules/letters { letter_for }
import ./search { every_drop }

const seasons = 3000

table Player | title: Str {
  careless   | "any move at random"
  busy       | "a random drop in every dance"
  wallflower | "sitting out"
}

fn play_out(take evening: Evening, player: Player, edit rng: Rng) -> Evening {
  while not evening.is_over {
    drops = every_drop.filter(move => evening.allows(move))
    moves: List<Move> = match player {
      :careless => drops + [Move.sit_out]
      :busy => drops
      :wallflower => []
    }

    evening.play(rng.choice(moves) else :sit_out)
  }

  evening
}

fn main() -> u8 {
  var rng = random.new(1), wins = List.filled(Player.all.size, 0)
  for _ in 0..seasons {
    assembly = play_out(Evening(), :careless, edit rng)
    opening = assembly.masquerade(rng.choice(assembly.confidants()) else panic("no confidant"))
    letter = letter_for(opening)
    for player in Player.all {
      if letter.missed(play_out(opening, player, edit rng).ball).is_empty() {
        wins[Int(player)] += 1
      }
    }
  }

  for player in Player.all {
    Console.print("{wins[Int(player)]} of {seasons} letters were met by {player.title}.")
  }

  if wins.all(count => count * 100 < seasons) { 0 } else { 1 }
}
