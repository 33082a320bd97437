// How your aunt writes her letter for the Masquerade. She plays the evening through in her head,
// and asks for six of the things that came of it, so she can't ask the impossible.
import random { Rng }
import ./ball { Ball, Item }
import ./commissions { Commission, Letter, assembly_letter, letter_size }
import ./evening { Evening, Move, attempted, has_danced, is_about_to_begin }
import ./guests { Guest }
import ./opinions { friends }
import ./programme { Dance, Room }

const drafts_written = 6

type Topic = friends | matches | quarrels | belongings

// Something that came of a rehearsal, and that she could ask for.
data Outcome { commission: Commission, topic: Topic }

// Its faults are how dull it is, and then how many topics it leaves out.
data Draft { letter: Letter, faults: (Int, Int) }

// The letter for an evening that's about to begin.
pub fn letter_for(opening: Evening) -> Letter {
  claim never panics
  claim terminates
  claim if opening.ball.occasion() == :masquerade {
    is_fair(result, opening)
  } else {
    result == assembly_letter
  }

  if opening.ball.occasion() == :assembly { assembly_letter } else { compose(opening) }
}

// It has six different commissions, and eight moves that meet them all.
spec fn is_fair(letter: Letter, opening: Evening) -> Bool {
  midnight = attempted(opening, letter.moves)
  letter.commissions.size == 6
    and letter.commissions.all_distinct(commission => commission)
    and letter.moves.size == 8
    and (not is_about_to_begin(opening)
      or (midnight.is_over and allows_each(opening, letter.moves)))
    and every commission in letter.commissions { commission.is_met(midnight.ball) }
}

// None of these moves is thwarted, or comes after midnight.
spec fn allows_each(opening: Evening, moves: [Move]) -> Bool {
  every at, move in moves { attempted(opening, moves[..at]).allows(move) }
}

// There's only one Assembly, so the build can try its letter.
const assembly_letter_is_fair: Bool = {
  moves = assembly_letter.moves
  midnight = Evening.after(moves)
  Set.of(assembly_letter.commissions).size == 6
    and assembly_letter.met(midnight.ball).size == 6
    and assembly_letter.commissions.size == 6
    and moves.size == 8
    and midnight.is_over
    and Dance.all.all(dance => Evening.after(moves[..Int(dance)]).allows(moves[Int(dance)]))
}

claim assembly_letter_is_fair

// She sends the least dull of several drafts, and of those the most varied.
fn compose(opening: Evening) -> Letter {
  claim is_fair(result, opening)

  var rng = random.new(seed(opening.ball))
  idle = opening.attempting(List.filled(Dance.all.size, Move.sit_out)).ball
  var best = draft(opening, idle, edit rng)
  for _ in 1..drafts_written {
    next = draft(opening, idle, edit rng)
    if next.faults < best.faults { best = next }
  }

  best.letter
}

// `idle` is how the evening would end if you sat it out.
fn draft(opening: Evening, idle: Ball, edit rng: Rng) -> Draft {
  claim is_fair(result.letter, opening)

  moves = rehearse(opening, edit rng)
  pool = outcomes(opening.ball, opening.attempting(moves).ball)
  chosen = choose(pool, opening.ball, idle, edit rng)
  Draft {
    letter: Letter { commissions: chosen.map(outcome => outcome.commission), moves },
    faults: (
      chosen.sum(outcome => dullness(outcome.commission, opening.ball, idle)),
      Topic.all.count(topic => chosen.all(outcome => outcome.topic != topic)),
    ),
  }
}

// Takes the least dull, and goes round the topics among those that are equal.
fn choose(pool: [Outcome], start: Ball, idle: Ball, edit rng: Rng) -> List<Outcome> {
  proved require pool.size >= 6 and pool[..6].all_distinct(outcome => outcome.commission)
  claim never panics
  claim terminates
  claim result.size == 6
    and result.all_distinct(outcome => outcome.commission)
    and every outcome in result { pool.has(outcome) }

  var shuffled = pool.list(), chosen = List<Outcome>()
  rng.shuffle(edit shuffled)
  while chosen.size < letter_size {
    asked = chosen.map(outcome => outcome.commission)

    // Fewer than six are chosen, so one of the pool's first six is left.
    prove any outcome in pool[..6] { not asked.has(outcome.commission) } by {
      if every outcome in pool[..6] { asked.has(outcome.commission) } {
        pigeonhole(pool[..6], outcome => outcome.commission, asked)
      }
    }

    best = shuffled
      .filter(outcome => not asked.has(outcome.commission))
      .min_by(
        outcome => (
          dullness(outcome.commission, start, idle),
          chosen.count(other => other.topic == outcome.topic),
        )
      )
    chosen.push(best else panic("an evening has too few outcomes"))
  }

  chosen
}

// This has to follow from the opening alone, since the letter isn't saved.
fn seed(ball: Ball) -> u64 {
  var seed = u64(0)
  for guest in Guest.all {
    seed = seed *% 31 +% u64(Int(ball.society.acquaintances.has(guest)))
    seed = seed *% 31 +% u64(ball.last_held.get(guest).map(item => Int(item) + 1) else 0)
  }

  seed
}

const every_drop: List<(Item, Room)> = Item.all.flat_map(item => Room.all.map(room => (item, room)))

// In each dance she drops something that will come back, if anything would.
fn rehearse(opening: Evening, edit rng: Rng) -> List<Move> {
  claim result.size == 8
  claim if is_about_to_begin(opening) { allows_each(opening, result) }

  var evening = copy opening, moves = List<Move>(), drops = copy every_drop
  for at, _ in Dance.all {
    invariant moves.size == at and identical(evening, attempted(opening, moves))
    invariant if is_about_to_begin(opening) {
      has_danced(evening, at) and allows_each(opening, moves)
    }

    rng.shuffle(edit drops)
    found = drops.first_where(((item, room)) => {
      evening.ball.is_in_hand(item) and evening.forecast(item, room) is not none
    })

    move: Move = if found is some((item, room)) { :drop(item, room) } else { :sit_out }
    evening = evening.with_attempt(move)
    moves.push(move)
  }

  moves
}

// All that she could ask for and find done at the end, with one commission for each pair.
fn outcomes(start: Ball, end: Ball) -> List<Outcome> {
  claim every outcome in result { outcome.commission.is_met(end) }
  claim result.size >= 6 and result[..6].all_distinct(outcome => outcome.commission)

  home = Item.all.filter(item => end.is_in_hand(item))
  programme.pairs_ever_introduced.map(((a, b)) => outcome_for(a, b, start, end))
    + friends(end).map(guest => Outcome { commission: :befriend(guest), topic: :friends })
    + home.map(item => Outcome { commission: :bring_home(item), topic: :belongings })
}

fn outcome_for(a: Guest, b: Guest, start: Ball, end: Ball) -> Outcome {
  match (start.society.terms(a, b), end.society.terms(a, b)) {
    (_, :matched) => Outcome { commission: :make_match(a, b), topic: :matches }
    (:matched, _) | (_, :strangers) => Outcome { commission: :break_match(a, b), topic: :matches }
    (_, :quarrelled) => Outcome { commission: :start_quarrel(a, b), topic: :quarrels }
    (_, :civil | :talked_of) => Outcome { commission: :mend_quarrel(a, b), topic: :quarrels }
  }
}

// She would rather ask for what isn't so already, and wouldn't come about if you sat still. But she
// wants her things back however it's done.
fn dullness(commission: Commission, start: Ball, idle: Ball) -> Int {
  is_free =
    commission.is_met(idle) and (commission is not :bring_home(_) or commission.is_met(start))
  2 * Int(is_free) + Int(commission.is_met(start))
}
