// A whole evening: one move for each dance, and the scenes that follow from it.
import ./ball { Ball, Event, Item }
import ./chain { has_no_chain, shortest_chain }
import ./guests { Guest }
import ./programme { Room }

pub type Move = drop(item: Item, room: Room) | sit_out

// Something that happened, and the ball as it stood just afterward.
pub data Scene { event: Event, ball: Ball }

pub type Evening {
  pub readonly ball: Ball,
  pub readonly scenes: List<Scene>,
  pub readonly is_over: Bool = false,
}
  // Nobody goes on holding a thing of yours once there's a way to send it back.
  claim is_settled(@ball)

spec fn is_settled(ball: Ball) -> Bool {
  every _, errand in ball.errands { has_no_chain(ball.society, errand.holder) }
}

pub fn Evening.new() -> Evening {
  ball = Ball()
  Evening {
    ball,
    scenes: [Scene { event: :arrived, ball }, Scene { event: :began(ball.dance), ball }],
  }
}

pub fn Evening.after(moves: [Move]) -> Evening {
  var evening = Evening()
  for move in moves { evening.play(move) }
  evening
}

pub fn Evening.allows(self, move: Move) -> Bool {
  match move {
    :drop(item, _) => not @is_over and @ball.is_in_hand(item)
    :sit_out => not @is_over
  }
}

// Plays out a move, and strikes up the next dance. A move that isn't allowed does nothing.
pub fn Evening.play(edit self, move: Move) {
  claim if not old @allows(move) { identical(self, old self) }

  if not @allows(move) { return }
  var turn = Turn { ball: @ball }
  if move is :drop(item, room) {
    turn.drop(item, room)
    turn.send_back(item)
  }

  turn.settle()
  if @ball.dance.next() is some(dance) {
    turn.record(turn.ball.begin(dance))
    turn.settle()
  } else {
    turn.record(:departed)
    @is_over = true
  }

  @ball = turn.ball
  @scenes.extend(turn.scenes)
}

// The hands that an item would go through if you dropped it now, or none if it would be stranded.
pub fn Evening.forecast(self, item: Item, room: Room) -> List<Guest>? {
  require @ball.is_in_hand(item)

  var rehearsal = Turn { ball: @ball }
  rehearsal.drop(item, room)
  shortest_chain(rehearsal.ball.society, rehearsal.ball.errands[item].holder)
}

// The hands that the latest item to move has been through, since the dance began.
pub fn trail(scenes: [Scene]) -> List<Guest> {
  var hands = List<Guest>(), moving: Item? = none
  for scene in scenes {
    match scene.event {
      :began(_) => (hands, moving) = ([], none)
      :found(item, finder) => (hands, moving) = ([finder], item)
      :passed(item, _, to) if moving == item => hands.push(to)
      :passed(item, from, to) => (hands, moving) = ([from, to], item)
      :returned(item, bearer, _) if moving != item => (hands, moving) = ([bearer], item)
      else => {}
    }
  }

  hands
}

// The ball partway through a move, when an item may be on its way back.
type Turn { ball: Ball, scenes: List<Scene> = [] }

fn Turn.record(edit self, event: Event) { @scenes.push(Scene { event, ball: @ball }) }

fn Turn.drop(edit self, item: Item, room: Room) {
  proved require @ball.is_in_hand(item)

  @record(@ball.drop(item, room))
  if item == :book { @repent(programme.finder(@ball.dance, room)) }
}

// Whoever finds the book reads a chapter, and makes up all of their quarrels.
fn Turn.repent(edit self, reader: Guest) {
  for other in Guest.all {
    if @ball.society.terms(reader, other) == :quarrelled { @record(@ball.reconcile(reader, other)) }
  }
}

// Carries an item as far as it can go. Whoever finds the fan gives offence in handing it on.
fn Turn.send_back(edit self, item: Item) {
  finder = @ball.errands[item].finder
  loop {
    step = @ball.carry(item)
    @record(step)
    :passed(_, from, to) = step else return
    if item == :fan and from == finder {
      @record(@ball.quarrel(from, to))
    } else if @ball.gossip(item, from, to) is some(talk) {
      @record(talk)
    }
  }
}

// Sends back everything that was waiting for a way to open.
fn Turn.settle(edit self) {
  claim is_settled(@ball)

  while next_to_move(@ball) is some(item) { @send_back(item) }
}

// Of the items that have a way back, the one that has waited longest.
fn next_to_move(ball: Ball) -> Item? {
  claim if result is none { is_settled(ball) }

  var next: Item? = none
  for item, errand in ball.errands {
    if next is some(other) and Int(ball.errands[other].dropped_in) < Int(errand.dropped_in) {
      continue
    }

    if shortest_chain(ball.society, errand.holder) is not none { next = item }
  }

  next
}
