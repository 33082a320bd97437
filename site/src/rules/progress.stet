// How far you've got. A season follows from its moves and its confidant, so they're all that has to
// be kept.
import json { Json }
import ./ball { carries_over }
import ./evening { Evening, Move, attempted, has_danced, is_about_to_begin }
import ./guests { Guest }
import ./occasion { Occasion }
import ./programme { Dance }

pub type Phase = reading | choosing | over

pub data Masquerade { confidant: Guest, moves: List<Move> = [] }

// `moves` are the Assembly's, and `scenes_read` counts those of the ball that you're at. Moves are
// one to a dance, and are kept as you chose them, even if a change has since thwarted one.
pub data Progress { moves: List<Move> = [], scenes_read: Size = 0, masquerade: Masquerade? = none }
pub Progress is Json

pub fn Progress.assembly(self) -> Evening { Evening.after(@moves) }

// The ball that you're at, before its first move. A save from another version may name a confidant
// whom its Assembly doesn't offer, and then you're still at the Assembly.
pub fn Progress.opening(self) -> Evening {
  claim is_about_to_begin(result)
  claim (result.ball.occasion() == :masquerade)
    == (@masquerade is some(chosen) and @assembly().confidants().has(chosen.confidant))
  claim if result.ball.occasion() == :masquerade and @masquerade is some(chosen) {
    carries_over(@assembly().ball, chosen.confidant, result.ball)
  }

  masquerade = @masquerade else return Evening()
  assembly = @assembly()
  if assembly.confidants().has(masquerade.confidant) {
    assembly.masquerade(masquerade.confidant)
  } else {
    Evening()
  }
}

// The ball that you're at.
pub fn Progress.evening(self) -> Evening {
  claim identical(result, attempted(@opening(), @moves_tonight()))
  claim has_danced(result, @moves_tonight().size)

  opening = @opening()
  opening.attempting(@moves_at(opening.ball.occasion()))
}

// That ball as far as the move whose scene is showing. It stops short only while a change is being
// told, and is then just what it would be if you had made the same moves from the start.
pub fn Progress.evening_so_far(self) -> Evening {
  spec moves = @moves_tonight()
  claim any made in 0..=moves.size {
    identical(result, attempted(@opening(), moves[..made]))
      and (made == moves.size or @scenes_read < result.scenes.size)
      and every fewer in 0..made {
        attempted(@opening(), moves[..fewer]).scenes.size <= @scenes_read
      }
  }

  var evening = @opening()
  for at, move in @moves_at(evening.ball.occasion()) {
    invariant identical(evening, attempted(@opening(), moves[..at]))
    invariant every fewer in 0..at {
      attempted(@opening(), moves[..fewer]).scenes.size <= @scenes_read
    }

    if @scenes_read < evening.scenes.size { break }
    evening = evening.with_attempt(move)
  }

  evening
}

fn Progress.moves_at(self, occasion: Occasion) -> List<Move> {
  if occasion == :masquerade and @masquerade is some(masquerade) {
    masquerade.moves
  } else {
    @moves
  }
}

// Your moves at the ball that you're at.
pub fn Progress.moves_tonight(self) -> List<Move> { @moves_at(@opening().ball.occasion()) }

fn Progress.set_moves_tonight(edit self, take moves: List<Move>) {
  claim @moves_tonight() == moves and is_same_ball(old self, self)
  claim @scenes_read == old @scenes_read

  if @is_masked() and edit @masquerade is some(masquerade) {
    masquerade.moves = moves
  } else {
    @moves = moves
    @masquerade = none
  }
}

// You're at the same ball, with the same opening and so the same letter. If it's the Masquerade,
// you have the same Assembly behind you, and the same confidant.
spec fn is_same_ball(before: Progress, after: Progress) -> Bool {
  identical(after.opening(), before.opening())
    and if before.is_masked() {
      after.moves == before.moves and after.masquerade?.confidant == before.masquerade?.confidant
    }
}

fn Progress.is_masked(self) -> Bool { @opening().ball.occasion() == :masquerade }

pub fn Progress.phase(self) -> Phase {
  evening = @evening()
  if @scenes_read < evening.scenes.size {
    :reading
  } else if evening.is_over {
    :over
  } else {
    :choosing
  }
}

pub fn Progress.play(edit self, move: Move) {
  claim if old @is_masked() { @moves == old @moves }

  if @phase() != :choosing or not @evening().allows(move) { return }

  // A save from another version may count too many scenes as read, which would hide the new ones.
  @skip()
  @set_moves_tonight(@moves_tonight() + [move])
}

// This takes a ball's moves, since finding them in a Progress may mean playing the Assembly again.
pub fn has_moved_in(dance: Dance, moves: [Move]) -> Bool { Int(dance) < moves.size }

// The season as it stood when you chose your move for this dance.
pub fn Progress.back_at(self, dance: Dance) -> Progress {
  claim is_same_ball(self, result)
  claim if has_moved_in(dance, @moves_tonight()) {
    result.moves_tonight() == @moves_tonight()[..Int(dance)]
      and result.evening().ball.dance == dance
      and result.phase() == :choosing
  }

  var earlier = copy self, moves = @moves_tonight()
  moves.truncate(Int(dance))
  earlier.set_moves_tonight(moves)
  earlier.skip()
  earlier
}

// Replaces your move in this dance, and takes up the story from there.
pub fn Progress.change_move(edit self, dance: Dance, move: Move) {
  spec before = old @moves_tonight()
  spec at = Int(dance)
  claim is_same_ball(old self, self)
  claim if at < before.size and attempted(old @opening(), before[..at]).allows(move) {
    @moves_tonight() == before[..at] + [move] + before[at + 1..]
      and identical(@evening(), attempted(old @opening(), @moves_tonight()))
      and @scenes_read == attempted(old @opening(), before[..at]).scenes.size
  } else {
    identical(self, old self)
  }

  then = @back_at(dance).evening()
  if not has_moved_in(dance, @moves_tonight()) or not then.allows(move) { return }
  var moves = @moves_tonight()
  moves[Int(dance)] = move
  @set_moves_tonight(moves)
  @scenes_read = then.scenes.size
}

// Accepts the invitation in the Assembly's paper.
pub fn Progress.confide_in(edit self, confidant: Guest) {
  claim @moves == old @moves

  if @phase() != :over or not @evening().confidants().has(confidant) { return }
  @masquerade = Masquerade { confidant }
  @scenes_read = 0
}

pub fn Progress.read_on(edit self) {
  if @phase() == :reading { @scenes_read += 1 }
}

pub fn Progress.skip(edit self) { @scenes_read = @evening().scenes.size }

// Goes back to the moment before the latest move, or before you chose your confidant.
pub fn Progress.undo(edit self) {
  claim if old @is_masked() { @moves == old @moves }

  if not @is_masked() {
    if @moves.pop() is not none { @skip() }
  } else if edit @masquerade is some(masquerade) and masquerade.moves.pop() is not none {
    @skip()
  } else {
    @leave_masquerade()
  }
}

// Goes back to the Assembly's paper.
pub fn Progress.leave_masquerade(edit self) {
  claim @moves == old @moves and @masquerade is none

  if @masquerade.take() is not none { @skip() }
}
