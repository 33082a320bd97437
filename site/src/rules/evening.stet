// A whole evening: one move for each dance, and the scenes that follow from it.
import ./assurances { nothing_is_dropped_ahead_of_time, only_the_programme_introduces }
import ./ball { Ball, Item, carries_over, opens_assembly, opens_masquerade }
import ./chain { opens_no_way, shortest_chain }
import ./etiquette { is_proper, is_settled }
import ./guests { Guest, master_of_ceremonies }
import ./opinions { friends }
import ./programme { Dance, Room }
import ./scenes { Scene, begins_with, leads_to, owes_no_scene }
import ./turn { Turn }

pub type Move = drop(item: Item, room: Room) | sit_out

pub type Evening {
  pub readonly ball: Ball,
  pub readonly scenes: List<Scene>,
  pub readonly is_over: Bool = false,
}
  // It begins as the programme says, each scene follows properly from the one before, and nothing
  // happens between scenes or after the last.
  claim @scenes.size > 0 and @scenes[0].event == :arrived and is_opening(@scenes[0].ball)
  claim leads_to(@scenes[0].ball, @scenes[1..], @ball) and owes_no_scene(@scenes[1..], @ball)
  // Nobody goes on holding a thing of yours once there's a way to send it back.
  claim is_settled(@ball)
  claim if @is_over { @ball.dance == :boulanger }

spec fn is_opening(ball: Ball) -> Bool { opens_assembly(ball) or opens_masquerade(ball) }

pub spec fn is_about_to_begin(evening: Evening) -> Bool {
  evening.ball.dance == :minuet and not evening.is_over
}

pub proof fn scene_is_proper(evening: Evening, at: Int) {
  require 0 < at < evening.scenes.size
  claim is_proper(evening.scenes[at - 1].ball, evening.scenes[at].event, evening.scenes[at].ball)
}

pub fn Evening.new() -> Evening {
  claim opens_assembly(result.ball) and not result.is_over

  open(Ball())
}

fn open(ball: Ball) -> Evening {
  proved require is_opening(ball) and is_settled(ball)
  claim identical(result.ball, ball) and not result.is_over
  claim every scene in result.scenes { identical(scene.ball, ball) }

  Evening {
    ball,
    scenes: [Scene { event: :arrived, ball }, Scene { event: :began(ball.dance), ball }],
  }
}

// Those whom you may tell your costume. There are none until the Assembly is over.
pub fn Evening.confidants(self) -> List<Guest> {
  claim every guest: Guest {
    result.has(guest)
      == (@is_over
        and @ball.occasion() == :assembly
        and (guest == :usher or friends(@ball).has(guest)))
  }

  if not @is_over or @ball.occasion() != :assembly { return [] }
  liked = friends(@ball)
  Guest.all.filter(guest => guest == master_of_ceremonies or liked.has(guest))
}

// The Masquerade that follows this Assembly, as it opens.
pub fn Evening.masquerade(self, confidant: Guest) -> Evening {
  proved require @confidants().has(confidant)
  claim carries_over(@ball, confidant, result.ball) and not result.is_over
  claim every scene in result.scenes { identical(scene.ball, result.ball) }

  ball = @ball.masked(confidant)

  // What was true of the last scene at midnight is true under the masks.
  spec last = @scenes.size - 1
  prove identical(@scenes[last].ball, @ball)
  proof nothing_is_dropped_ahead_of_time(self, last)
  prove every a: Guest {
    every b: Guest {
      (@ball.society.terms(a, b) != :strangers) == programme.have_met(a, b, :assembly, :boulanger)
    }
  } by {
    only_the_programme_introduces(self, last, a, b)
  }

  proof programme.keeps_assembly_ties(@ball.society, ball.society)

  // The confidant could address you at midnight, so the mask gives nothing a new way back.
  proof opens_no_way(@ball.society, ball.society)
  open(ball)
}

// The Assembly that these moves make.
pub fn Evening.after(moves: [Move]) -> Evening {
  claim terminates
  claim never panics

  Evening().attempting(moves)
}

// Plays these moves one to a dance. Once an earlier move has been changed, a drop may find its item
// still out. It's then thwarted, and that dance is sat out, so that later moves keep their dances.
pub fn Evening.attempting(self, moves: [Move]) -> Evening {
  claim terminates
  claim never panics

  claim identical(result, attempted(self, moves))

  // Whatever is thwarted, each move takes just one dance, so none slips into another's.
  claim if is_about_to_begin(self) { has_danced(result, moves.size) }

  // No later move alters a scene that came before it.
  claim every count in 0..=moves.size {
    begins_with(result.scenes, attempted(self, moves[..count]).scenes)
  }

  var evening = copy self
  for at, move in moves {
    invariant identical(evening, attempted(self, moves[..at]))
    invariant if is_about_to_begin(self) { has_danced(evening, at) }
    invariant every count in 0..=at {
      begins_with(evening.scenes, attempted(self, moves[..count]).scenes)
    }

    evening = evening.with_attempt(move)
  }

  evening
}

// A drop of something that is still out is sat out.
pub fn Evening.with_attempt(take self, move: Move) -> Evening {
  made: Move = if @allows(move) { move } else { :sit_out }
  @with_move(made)
}

// The same as `attempting`, as a person would play it by hand.
pub spec fn attempted(evening: Evening, moves: [Move]) -> Evening {
  last = moves.last() else return evening
  before = attempted(evening, moves[..moves.size - 1])
  if last is :drop(item, _) and before.ball.errands.has(item) {
    before.with_move(:sit_out)
  } else {
    before.with_move(last)
  }
}

pub spec fn has_danced(evening: Evening, dances: Int) -> Bool {
  if dances >= 8 {
    evening.is_over
  } else {
    not evening.is_over and Int(evening.ball.dance) == dances
  }
}

// The dances that would be sat out against your will, if these moves were attempted from the
// Minuet.
pub fn Evening.thwarted(self, moves: [Move]) -> List<Dance> {
  scenes = @attempting(moves).scenes
  Dance.all.filter(dance => {
    moves.get(Int(dance)) is some(:drop(_, _))
      and not scenes.any(scene => scene.ball.dance == dance and scene.event is :found(_, _))
  })
}

pub fn Evening.allows(self, move: Move) -> Bool {
  claim result == (not @is_over and not (move is :drop(item, _) and @ball.errands.has(item)))

  match move {
    :drop(item, _) => not @is_over and @ball.is_in_hand(item)
    :sit_out => not @is_over
  }
}

// Plays out a move, and strikes up the next dance. A move that isn't allowed does nothing.
pub fn Evening.play(edit self, move: Move) {
  spec played = old @ball.dance
  spec first_new = old @scenes.size
  claim if not old @allows(move) { identical(self, old self) }

  // What has happened stays as it was.
  claim begins_with(@scenes, old @scenes)

  // What you chose falls where you chose, and nothing else falls.
  claim if old @allows(move) and move is :drop(item, room) {
    @scenes.get(first_new)?.event
      == :found(item, programme.company(@ball.occasion(), played, room)[0])
  }

  claim every at in first_new..@scenes.size {
    if @scenes[at].event is :found(_, _) { at == first_new and move != :sit_out }
  }

  // A move takes one dance, and the evening is over after the last.
  claim if old @allows(move) {
    if played == :boulanger {
      @is_over
    } else {
      not @is_over and Int(@ball.dance) == Int(played) + 1
    }
  }

  if not @allows(move) { return }
  var turn = Turn(@ball)
  if move is :drop(item, room) {
    turn.drop(item, room)
    turn.send_back(item)
  }

  turn.settle()
  if @ball.dance.next() is some(dance) {
    turn.begin(dance)
    turn.settle()
  } else {
    turn.depart()
    @is_over = true
  }

  @ball = turn.ball
  @scenes.extend(turn.scenes)
}

// The evening once `play` has had this move.
pub fn Evening.with_move(take self, move: Move) -> Evening {
  claim never panics
  claim terminates

  @play(move)
  self
}

// The hands that an item would go through if you dropped it now, or none if it would be stranded.
pub fn Evening.forecast(self, item: Item, room: Room) -> List<Guest>? {
  require @ball.is_in_hand(item)
  claim terminates
  claim never panics

  var rehearsal = Turn(@ball)
  rehearsal.drop(item, room)
  shortest_chain(rehearsal.ball.society, rehearsal.ball.errands[item].holder)
}

// When and where a guest could be the finder, in the moves that you have left.
pub fn Evening.chances_to_find(self, guest: Guest) -> List<(Dance, Room)> {
  if @is_over {
    []
  } else {
    programme.chances_to_find(guest, @ball.occasion(), @ball.dance)
  }
}
