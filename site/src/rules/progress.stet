// How far you've got. An evening follows from its moves, so they're all that has to be kept.
import json { Json }
import ./evening { Evening, Move }

pub type Phase = reading | choosing | over

pub data Progress { moves: List<Move> = [], scenes_read: Size = 0 }
pub Progress is Json

pub fn Progress.evening(self) -> Evening { Evening.after(@moves) }

pub fn Progress.phase(self) -> Phase {
  evening = @evening()
  if @scenes_read < evening.scenes.size {
    :reading
  } else if evening.is_over {
    :over
  } else {
    :choosing
  }
}

pub fn Progress.play(edit self, move: Move) {
  if @phase() != :choosing or not @evening().allows(move) { return }

  // A save from another version may count too many scenes as read, which would hide the new ones.
  @skip()
  @moves.push(move)
}

pub fn Progress.read_on(edit self) {
  if @phase() == :reading { @scenes_read += 1 }
}

pub fn Progress.skip(edit self) { @scenes_read = @evening().scenes.size }

// Goes back to the moment before the latest move.
pub fn Progress.undo(edit self) {
  if @moves.pop() is not none { @skip() }
}
