// A whole evening: one move for each dance, and the scenes that follow from it.
import ./assurances { nothing_is_dropped_ahead_of_time, only_the_programme_introduces }
import ./ball { Ball, Event, Item, carries_over, opens_assembly, opens_masquerade }
import ./chain { gets_nearer, has_chain_within, has_no_chain, opens_no_way, shortest_chain }
import ./etiquette { follows_from, is_in_turn, is_proper, is_settled, may_go }
import ./guests { Guest, master_of_ceremonies }
import ./opinions { friends }
import ./programme { Dance, Room }

pub type Move = drop(item: Item, room: Room) | sit_out

// Something that happened, and the ball as it stood just afterward.
pub data Scene { event: Event, ball: Ball }

pub type Evening {
  pub readonly ball: Ball,
  pub readonly scenes: List<Scene>,
  pub readonly is_over: Bool = false,
}
  // It begins as the programme says, each scene follows properly from the one before, and nothing
  // happens between scenes or after the last.
  claim @scenes.size > 0 and @scenes[0].event == :arrived and is_opening(@scenes[0].ball)
  claim leads_to(@scenes[0].ball, @scenes[1..], @ball) and owes_no_scene(@scenes[1..], @ball)
  // Nobody goes on holding a thing of yours once there's a way to send it back.
  claim is_settled(@ball)
  claim if @is_over { @ball.dance == :boulanger }

spec fn is_opening(ball: Ball) -> Bool { opens_assembly(ball) or opens_masquerade(ball) }

pub spec fn is_about_to_begin(evening: Evening) -> Bool {
  evening.ball.dance == :minuet and not evening.is_over
}

pub proof fn scene_is_proper(evening: Evening, at: Int) {
  require 0 < at < evening.scenes.size
  claim is_proper(evening.scenes[at - 1].ball, evening.scenes[at].event, evening.scenes[at].ball)
}

// These scenes take the ball from `start` to `end`, by proper steps and no others.
spec fn leads_to(start: Ball, scenes: [Scene], end: Ball) -> Bool {
  identical(end, ball_after(start, scenes, scenes.size)) and every at, scene in scenes {
    is_proper(ball_after(start, scenes, at), scene.event, scene.ball)
      and is_in_turn(ball_after(start, scenes, at), scene.event)
      and follows_from(event_after(scenes, at), ball_after(start, scenes, at), scene.event)
  }
}

// No quarrel, match or reconciliation is still to be told, so the evening could end here.
spec fn owes_no_scene(scenes: [Scene], end: Ball) -> Bool {
  follows_from(event_after(scenes, scenes.size), end, :departed)
}

spec fn event_after(scenes: [Scene], count: Int) -> Event {
  require 0 <= count <= scenes.size

  if count == 0 { :arrived } else { scenes[count - 1].event }
}

spec fn ball_after(start: Ball, scenes: [Scene], count: Int) -> Ball {
  require 0 <= count <= scenes.size

  if count == 0 { start } else { scenes[count - 1].ball }
}

spec fn begins_with(scenes: [Scene], earlier: [Scene]) -> Bool {
  earlier.size <= scenes.size and every at, scene in earlier { identical(scenes[at], scene) }
}

pub fn Evening.new() -> Evening {
  claim opens_assembly(result.ball) and not result.is_over

  open(Ball())
}

fn open(ball: Ball) -> Evening {
  proved require is_opening(ball) and is_settled(ball)
  claim identical(result.ball, ball) and not result.is_over
  claim every scene in result.scenes { identical(scene.ball, ball) }

  Evening {
    ball,
    scenes: [Scene { event: :arrived, ball }, Scene { event: :began(ball.dance), ball }],
  }
}

// Those whom you may tell your costume. There are none until the Assembly is over.
pub fn Evening.confidants(self) -> List<Guest> {
  claim every guest: Guest {
    result.has(guest)
      == (@is_over
        and @ball.occasion() == :assembly
        and (guest == :usher or friends(@ball).has(guest)))
  }

  if not @is_over or @ball.occasion() != :assembly { return [] }
  liked = friends(@ball)
  Guest.all.filter(guest => guest == master_of_ceremonies or liked.has(guest))
}

// The Masquerade that follows this Assembly, as it opens.
pub fn Evening.masquerade(self, confidant: Guest) -> Evening {
  proved require @confidants().has(confidant)
  claim carries_over(@ball, confidant, result.ball) and not result.is_over
  claim every scene in result.scenes { identical(scene.ball, result.ball) }

  ball = @ball.masked(confidant)

  // What was true of the last scene at midnight is true under the masks.
  spec last = @scenes.size - 1
  prove identical(@scenes[last].ball, @ball)
  proof nothing_is_dropped_ahead_of_time(self, last)
  prove every a: Guest {
    every b: Guest {
      (@ball.society.terms(a, b) != :strangers) == programme.have_met(a, b, :assembly, :boulanger)
    }
  } by {
    only_the_programme_introduces(self, last, a, b)
  }

  proof programme.keeps_assembly_ties(@ball.society, ball.society)

  // The confidant could address you at midnight, so the mask gives nothing a new way back.
  proof opens_no_way(@ball.society, ball.society)
  open(ball)
}

// The Assembly that these moves make.
pub fn Evening.after(moves: [Move]) -> Evening {
  claim terminates
  claim never panics

  Evening().attempting(moves)
}

// Plays these moves one to a dance. Once an earlier move has been changed, a drop may find its item
// still out. It's then thwarted, and that dance is sat out, so that later moves keep their dances.
pub fn Evening.attempting(self, moves: [Move]) -> Evening {
  claim terminates
  claim never panics

  claim identical(result, attempted(self, moves))

  // Whatever is thwarted, each move takes just one dance, so none slips into another's.
  claim if is_about_to_begin(self) { has_danced(result, moves.size) }

  // No later move alters a scene that came before it.
  claim every count in 0..=moves.size {
    begins_with(result.scenes, attempted(self, moves[..count]).scenes)
  }

  var evening = copy self
  for at, move in moves {
    invariant identical(evening, attempted(self, moves[..at]))
    invariant if is_about_to_begin(self) { has_danced(evening, at) }
    invariant every count in 0..=at {
      begins_with(evening.scenes, attempted(self, moves[..count]).scenes)
    }

    evening = evening.with_attempt(move)
  }

  evening
}

// A drop of something that is still out is sat out.
pub fn Evening.with_attempt(take self, move: Move) -> Evening {
  made: Move = if @allows(move) { move } else { :sit_out }
  @with_move(made)
}

// The same as `attempting`, as a person would play it by hand.
pub spec fn attempted(evening: Evening, moves: [Move]) -> Evening {
  last = moves.last() else return evening
  before = attempted(evening, moves[..moves.size - 1])
  if last is :drop(item, _) and before.ball.errands.has(item) {
    before.with_move(:sit_out)
  } else {
    before.with_move(last)
  }
}

pub spec fn has_danced(evening: Evening, dances: Int) -> Bool {
  if dances >= 8 {
    evening.is_over
  } else {
    not evening.is_over and Int(evening.ball.dance) == dances
  }
}

// The dances that would be sat out against your will, if these moves were attempted from the
// Minuet.
pub fn Evening.thwarted(self, moves: [Move]) -> List<Dance> {
  scenes = @attempting(moves).scenes
  Dance.all.filter(dance => {
    moves.get(Int(dance)) is some(:drop(_, _))
      and not scenes.any(scene => scene.ball.dance == dance and scene.event is :found(_, _))
  })
}

pub fn Evening.allows(self, move: Move) -> Bool {
  claim result == (not @is_over and not (move is :drop(item, _) and @ball.errands.has(item)))

  match move {
    :drop(item, _) => not @is_over and @ball.is_in_hand(item)
    :sit_out => not @is_over
  }
}

// Plays out a move, and strikes up the next dance. A move that isn't allowed does nothing.
pub fn Evening.play(edit self, move: Move) {
  spec played = old @ball.dance
  spec first_new = old @scenes.size
  claim if not old @allows(move) { identical(self, old self) }

  // What has happened stays as it was.
  claim begins_with(@scenes, old @scenes)

  // What you chose falls where you chose, and nothing else falls.
  claim if old @allows(move) and move is :drop(item, room) {
    @scenes.get(first_new)?.event
      == :found(item, programme.company(@ball.occasion(), played, room)[0])
  }

  claim every at in first_new..@scenes.size {
    if @scenes[at].event is :found(_, _) { at == first_new and move != :sit_out }
  }

  // A move takes one dance, and the evening is over after the last.
  claim if old @allows(move) {
    if played == :boulanger {
      @is_over
    } else {
      not @is_over and Int(@ball.dance) == Int(played) + 1
    }
  }

  if not @allows(move) { return }
  var turn = Turn(@ball)
  if move is :drop(item, room) {
    turn.drop(item, room)
    turn.send_back(item)
  }

  turn.settle()
  if @ball.dance.next() is some(dance) {
    turn.begin(dance)
    turn.settle()
  } else {
    turn.depart()
    @is_over = true
  }

  @ball = turn.ball
  @scenes.extend(turn.scenes)
}

// The evening once `play` has had this move.
pub fn Evening.with_move(take self, move: Move) -> Evening {
  claim never panics
  claim terminates

  @play(move)
  self
}

// The hands that an item would go through if you dropped it now, or none if it would be stranded.
pub fn Evening.forecast(self, item: Item, room: Room) -> List<Guest>? {
  require @ball.is_in_hand(item)
  claim terminates
  claim never panics

  var rehearsal = Turn(@ball)
  rehearsal.drop(item, room)
  shortest_chain(rehearsal.ball.society, rehearsal.ball.errands[item].holder)
}

// When and where a guest could be the finder, in the moves that you have left.
pub fn Evening.chances_to_find(self, guest: Guest) -> List<(Dance, Room)> {
  if @is_over {
    []
  } else {
    programme.chances_to_find(guest, @ball.occasion(), @ball.dance)
  }
}

// The hands that the latest item to move has been through, since the dance began.
pub fn trail(scenes: [Scene]) -> List<Guest> {
  var hands = List<Guest>(), moving: Item? = none
  for scene in scenes {
    match scene.event {
      :began(_) => (hands, moving) = ([], none)
      :found(item, finder) => (hands, moving) = ([finder], item)
      :passed(item, _, to) if moving == item => hands.push(to)
      :passed(item, from, to) => (hands, moving) = ([from, to], item)
      :returned(item, bearer, _) if moving != item => (hands, moving) = ([bearer], item)
      else => {}
    }
  }

  hands
}

// The ball partway through a move, when an item may be on its way back.
type Turn { start: ProofOnly<Ball>, ball: Ball, scenes: List<Scene> = [] }
  claim leads_to(@start, @scenes, @ball) and owes_no_scene(@scenes, @ball)
  claim every method {
    identical(@start, old @start)
      and begins_with(@scenes, old @scenes)
      and @ball.occasion() == old @ball.occasion()
  }
  claim every method except [begin] { @ball.dance == old @ball.dance }
  claim every method except [drop] { drops_nothing(@scenes, old @scenes.size) }

spec fn drops_nothing(scenes: [Scene], from: Int) -> Bool {
  every at, scene in scenes { at < from or scene.event is not :found(_, _) }
}

fn Turn.new(ball: Ball) -> Turn { Turn { start: proof_only(ball), ball } }

// This isn't a method, since a Turn's claim doesn't hold between a step and the record of it.
fn record(edit scenes: List<Scene>, event: Event, ball: Ball) { scenes.push(Scene { event, ball }) }

fn Turn.begin(edit self, dance: Dance) {
  proved require @ball.dance.next() == dance and is_settled(@ball)

  record(edit @scenes, @ball.begin(dance), @ball)
}

fn Turn.depart(edit self) {
  proved require is_settled(@ball)

  record(edit @scenes, :departed, @ball)
}

fn Turn.drop(edit self, item: Item, room: Room) {
  proved require @ball.is_in_hand(item)
  claim @scenes.get(old @scenes.size)?.event
    == :found(item, programme.company(@ball.occasion(), @ball.dance, room)[0])
  claim drops_nothing(@scenes, old @scenes.size + 1) and may_go(@ball, item)

  record(edit @scenes, @ball.drop(item, room), @ball)
  if item != :book { return }

  // Whoever finds the book reads a chapter, and makes up all of their quarrels.
  reader = programme.finder(@ball.occasion(), @ball.dance, room)
  for at, other in Guest.all {
    invariant leads_to(@start, @scenes, @ball)
    invariant event_after(@scenes, @scenes.size) is :found(:book, last) | :reconciled(last, _)
      and last == reader
    invariant every done in Guest.all[..at] { @ball.society.terms(reader, done) != :quarrelled }

    if @ball.society.terms(reader, other) == :quarrelled {
      record(edit @scenes, @ball.reconcile(reader, other), @ball)
    }
  }
}

// Carries an item as far as it can go. Whoever finds the fan gives offence in handing it on.
fn Turn.send_back(edit self, item: Item) {
  proved require may_go(@ball, item)
  claim if has_no_chain(old @ball.society, (old @ball.errands)[item].holder) {
    identical(@ball, old @ball)
  } else {
    @ball.is_in_hand(item)
  }

  claim every other: Item {
    other == item or @ball.errands.get(other) == (old @ball.errands).get(other)
  }

  finder = @ball.errands[item].finder

  // This bounds the hands that are still needed, and each pass takes one off.
  spec var hands = Int.max_value()
  loop {
    invariant leads_to(@start, @scenes, @ball) and owes_no_scene(@scenes, @ball)
    invariant may_go(@ball, item) and @ball.errands[item].finder == finder
    invariant if has_no_chain(old @ball.society, (old @ball.errands)[item].holder) {
      identical(@ball, old @ball)
    } else {
      has_chain_within(@ball.society, @ball.errands[item].holder, hands)
    }

    decreases hands

    // The prover is shown that each scene follows as it's recorded, since all at once is too much.
    spec before = @ball.society
    step = @ball.carry(item)
    record(edit @scenes, step, @ball)
    prove leads_to(@start, @scenes, @ball)
    :passed(_, from, to) = step else return
    if item == :fan and from == finder {
      record(edit @scenes, @ball.quarrel(from, to), @ball)
      prove leads_to(@start, @scenes, @ball)
    } else if @ball.gossip(item, from, to) is some(talk) {
      record(edit @scenes, talk, @ball)
      prove leads_to(@start, @scenes, @ball)
    }

    prove owes_no_scene(@scenes, @ball)
    proof opens_no_way(before, @ball.society)
    proof gets_nearer(before, @ball.society, from, to, hands)
    spec hands -= 1
  }
}

// Sends back everything that was waiting for a way to open.
fn Turn.settle(edit self) {
  claim is_settled(@ball)

  while next_to_move(@ball) is some(item) {
    decreases Item.all.count(other => @ball.errands.has(other))

    @send_back(item)
  }
}

// Of the items that have a way back, the one that has waited longest.
fn next_to_move(ball: Ball) -> Item? {
  claim match result {
    some(item) => may_go(ball, item) and not has_no_chain(ball.society, ball.errands[item].holder)
    none => is_settled(ball)
  }

  freed = ball.errands.keys()
    .filter(item => shortest_chain(ball.society, ball.errands[item].holder) is not none)
  freed.min_by(item => ball.errands[item].dropped_at)
}
