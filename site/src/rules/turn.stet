// The steps that make up one move, each with its scene. evening.stet puts them in order.
import ./ball { Ball, Event, Item }
import ./chain { gets_nearer, has_chain_within, has_no_chain, opens_no_way, shortest_chain }
import ./etiquette { is_settled, may_go }
import ./guests { Guest }
import ./programme { Dance, Room }
import ./scenes { Scene, begins_with, event_after, leads_to, owes_no_scene }

// The ball partway through a move, when an item may be on its way back.
pub type Turn {
  pub readonly start: ProofOnly<Ball>,
  pub readonly ball: Ball,
  pub readonly scenes: List<Scene> = [],
}
  claim leads_to(@start, @scenes, @ball) and owes_no_scene(@scenes, @ball)
  claim every method {
    identical(@start, old @start)
      and begins_with(@scenes, old @scenes)
      and @ball.occasion() == old @ball.occasion()
  }
  claim every method except [begin] { @ball.dance == old @ball.dance }
  claim every method except [drop] { drops_nothing(@scenes, old @scenes.size) }

spec fn drops_nothing(scenes: [Scene], from: Int) -> Bool {
  every at, scene in scenes { at < from or scene.event is not :found(_, _) }
}

pub fn Turn.new(ball: Ball) -> Turn { Turn { start: proof_only(ball), ball } }

// This isn't a method, since a Turn's claim doesn't hold between a step and the record of it.
fn record(edit scenes: List<Scene>, event: Event, ball: Ball) { scenes.push(Scene { event, ball }) }

pub fn Turn.begin(edit self, dance: Dance) {
  proved require @ball.dance.next() == dance and is_settled(@ball)

  record(edit @scenes, @ball.begin(dance), @ball)
}

pub fn Turn.depart(edit self) {
  proved require is_settled(@ball)

  record(edit @scenes, :departed, @ball)
}

pub fn Turn.drop(edit self, item: Item, room: Room) {
  proved require @ball.is_in_hand(item)
  claim @scenes.get(old @scenes.size)?.event
    == :found(item, programme.company(@ball.occasion(), @ball.dance, room)[0])
  claim drops_nothing(@scenes, old @scenes.size + 1) and may_go(@ball, item)

  record(edit @scenes, @ball.drop(item, room), @ball)
  if item != :book { return }

  // Whoever finds the book reads a chapter, and makes up all of their quarrels.
  reader = programme.finder(@ball.occasion(), @ball.dance, room)
  for at, other in Guest.all {
    invariant leads_to(@start, @scenes, @ball)
    invariant event_after(@scenes, @scenes.size) is :found(:book, last) | :reconciled(last, _)
      and last == reader
    invariant every done in Guest.all[..at] { @ball.society.terms(reader, done) != :quarrelled }

    if @ball.society.terms(reader, other) == :quarrelled {
      record(edit @scenes, @ball.reconcile(reader, other), @ball)
    }
  }
}

// Carries an item as far as it can go. Whoever finds the fan gives offence in handing it on.
pub fn Turn.send_back(edit self, item: Item) {
  proved require may_go(@ball, item)
  claim if has_no_chain(old @ball.society, (old @ball.errands)[item].holder) {
    identical(@ball, old @ball)
  } else {
    @ball.is_in_hand(item)
  }

  claim every other: Item {
    other == item or @ball.errands.get(other) == (old @ball.errands).get(other)
  }

  finder = @ball.errands[item].finder

  // This bounds the hands that are still needed, and each pass takes one off.
  spec var hands = Int.max_value()
  loop {
    invariant leads_to(@start, @scenes, @ball) and owes_no_scene(@scenes, @ball)
    invariant may_go(@ball, item) and @ball.errands[item].finder == finder
    invariant if has_no_chain(old @ball.society, (old @ball.errands)[item].holder) {
      identical(@ball, old @ball)
    } else {
      has_chain_within(@ball.society, @ball.errands[item].holder, hands)
    }

    decreases hands

    // The prover is shown that each scene follows as it's recorded, since all at once is too much.
    spec before = @ball.society
    step = @ball.carry(item)
    record(edit @scenes, step, @ball)
    prove leads_to(@start, @scenes, @ball)
    :passed(_, from, to) = step else return
    if item == :fan and from == finder {
      record(edit @scenes, @ball.quarrel(from, to), @ball)
      prove leads_to(@start, @scenes, @ball)
    } else if @ball.gossip(item, from, to) is some(talk) {
      record(edit @scenes, talk, @ball)
      prove leads_to(@start, @scenes, @ball)
    }

    prove owes_no_scene(@scenes, @ball)
    proof opens_no_way(before, @ball.society)
    proof gets_nearer(before, @ball.society, from, to, hands)
    spec hands -= 1
  }
}

// Sends back everything that was waiting for a way to open.
pub fn Turn.settle(edit self) {
  claim is_settled(@ball)

  while next_to_move(@ball) is some(item) {
    decreases Item.all.count(other => @ball.errands.has(other))

    @send_back(item)
  }
}

// Of the items that have a way back, the one that has waited longest.
fn next_to_move(ball: Ball) -> Item? {
  claim match result {
    some(item) => may_go(ball, item) and not has_no_chain(ball.society, ball.errands[item].holder)
    none => is_settled(ball)
  }

  freed = ball.errands.keys()
    .filter(item => shortest_chain(ball.society, ball.errands[item].holder) is not none)
  freed.min_by(item => ball.errands[item].dropped_at)
}
