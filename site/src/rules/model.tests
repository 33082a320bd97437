// A slow, plain evening, written from the by-laws, to compare with the real one. It shares only the
// programme's tables and the opening ties with it. Keep it that way, or one slip would be in both.
import ./ball { Ball, Event, Item }
import ./evening { Evening, Move }
import ./guests { Guest }
import ./occasion { Occasion }
import ./programme { Dance, Room }
import ./seasons { Season, as_moves, one_left_behind, three_left_behind }
import ./society { Terms }

// An item that's out. Nothing is ever stranded halfway, so it's still with its finder.
data Lost { item: Item, finder: Guest }

type Model {
  terms: List<List<Terms>>,
  occasion: Occasion = :assembly,
  dances_done: Int = 0,
  known: Set<Guest> = Set(),
  last_held: Map<Guest, Item> = Map(),
  // The one that was dropped earliest is first.
  lost: List<Lost> = [],
  events: List<Event> = [:arrived, :began(:minuet)],
}

fn Model.new() -> Model {
  society = Ball().society
  Model { terms: Guest.all.map(a => Guest.all.map(b => society.terms(a, b))) }
}

// A week passes, and you're a stranger to all but one.
fn Model.put_on_mask(edit self, confidant: Guest) {
  @occasion = :masquerade
  @dances_done = 0
  @known = Set.of([confidant])
  @events = [:arrived, :began(:minuet)]
  @free_the_stranded()
}

fn Model.between(self, a: Guest, b: Guest) -> Terms { @terms[Int(a)][Int(b)] }

fn Model.set(edit self, a: Guest, b: Guest, terms: Terms) {
  @terms[Int(a)][Int(b)] = terms
  @terms[Int(b)][Int(a)] = terms
}

fn Model.speak(self, a: Guest, b: Guest) -> Bool {
  @between(a, b) is :civil | :talked_of | :matched
}

fn Model.is_free(self, guest: Guest) -> Bool {
  guest.is_single and not @terms[Int(guest)].has(:matched)
}

// Tries every way of at most this many hands, higher ranks first, and gives the first that works.
fn Model.way_on(self, so_far: List<Guest>, most_hands: Int) -> List<Guest>? {
  holder = so_far[so_far.size - 1]
  if (holder == :usher and @occasion == :assembly) or @known.has(holder) { return so_far }
  if so_far.size == most_hands { return none }
  for next in Guest.all {
    if not @speak(holder, next) or so_far.has(next) { continue }
    if @way_on(so_far + [next], most_hands) is some(way) { return way }
  }

  none
}

fn Model.way_back(self, finder: Guest) -> List<Guest>? {
  for hands in 1..=Guest.all.size {
    if @way_on([finder], hands) is some(way) { return way }
  }

  none
}

// Returns their new terms, if being seen together changes them.
fn Model.see(edit self, a: Guest, b: Guest, has_handkerchief: Bool) -> Terms? {
  if not (@speak(a, b) and @is_free(a) and @is_free(b)) { return none }
  @set(a, b, if has_handkerchief or @between(a, b) == :talked_of { :matched } else { :talked_of })
  if @between(a, b) == :matched {
    for partner in [a, b] {
      for other in Guest.all {
        if @between(partner, other) == :talked_of { @set(partner, other, :civil) }
      }
    }
  }

  @between(a, b)
}

// Returns false if there's no way back.
fn Model.bring_home(edit self, lost: Lost) -> Bool {
  Lost { item, finder } = lost
  way = @way_back(finder) else return false
  for at in 1..way.size {
    (from, to) = (way[at - 1], way[at])
    @events.push(:passed(item, from, to))
    @last_held[to] = item
    if item == :fan and at == 1 {
      @set(from, to, :quarrelled)
      @events.push(:quarrelled(from, to))
    } else if @see(from, to, item == :handkerchief) is some(terms) {
      @events.push(if terms == :matched { :matched(from, to) } else { :talked_of(from, to) })
    }
  }

  @events.push(:returned(item, way[way.size - 1], finder))
  @known.add(finder)
  @lost.retain(other => other != lost)
  true
}

fn Model.free_the_stranded(edit self) {
  for lost in copy @lost { _ = @bring_home(lost) }
}

fn Model.drop(edit self, item: Item, room: Room) {
  finder = programme.company(@occasion, Dance.all[@dances_done], room)[0]
  @events.push(:found(item, finder))
  @last_held[finder] = item
  @lost.push(Lost { item, finder })
  for other in Guest.all {
    if item == :book and @between(finder, other) == :quarrelled {
      @set(finder, other, :civil)
      @events.push(:reconciled(finder, other))
    }
  }

  if not @bring_home(Lost { item, finder }) { @events.push(:kept(item, finder)) }
}

fn Model.play(edit self, move: Move) {
  if @dances_done == 8 { return }

  // What's still out can't be dropped, so that dance is sat out.
  if move is :drop(item, room) and not @lost.any(lost => lost.item == item) { @drop(item, room) }

  @free_the_stranded()
  @dances_done += 1
  if @dances_done == 8 {
    @events.push(:departed)
    return
  }

  dance = Dance.all[@dances_done]
  @events.push(:began(dance))
  match programme.news_of(@occasion, dance) {
    :no_news => {}
    :introduced(a, b) => @set(a, b, :civil)
    :quarrelled(a, b) => @set(a, b, :quarrelled)
    :seen_together(a, b) => _ = @see(a, b, false)
  }

  @free_the_stranded()
}

// Makes these moves in both, and compares them after each.
fn compare_from(edit evening: Evening, edit model: Model, moves: [Move]) {
  for move in moves {
    if not evening.allows(move) { expect evening.with_move(move) == evening }
    evening = evening.with_attempt(move)
    model.play(move)
    ball = evening.ball
    expect evening.scenes.map(scene => scene.event) == model.events
    expect Guest.all.map(a => Guest.all.map(b => ball.society.terms(a, b))) == model.terms
    expect ball.society.acquaintances == model.known and ball.last_held == model.last_held
    expect Map.of(ball.errands.keys(), item => (item, ball.errands[item].holder))
      == Map.of(model.lost, lost => (lost.item, lost.finder))
    expect evening.is_over == (model.dances_done == 8)
  }
}

fn compare(moves: [Move]) {
  var evening = Evening(), model = Model()
  compare_from(edit evening, edit model, moves)
}

fn compare_season(assembly: [Move], confidant: Guest, masquerade: [Move]) {
  var evening = Evening(), model = Model()
  compare_from(edit evening, edit model, assembly)
  evening = evening.masquerade(confidant)
  model.put_on_mask(confidant)
  compare_from(edit evening, edit model, masquerade)
}

test "any moves make the Assembly that the by-laws call for" (moves: [Move; 10]) { compare(moves) }

test "an Assembly with a drop in every dance follows the by-laws" (drops: [(Item, Room); 10]) {
  compare(as_moves(drops))
}

// Generated moves seldom strand more than one item. These rooms strand them in the opening dances.
test "an Assembly that strands several items follows the by-laws" {
  (first, second, third) = (each(Item.all), each(Item.all), each(Item.all))
  if first == second or first == third or second == third { return }
  compare([
    :drop(first, each(Room.orangery, :terrace)),
    :drop(second, each(Room.tea_room, :terrace)),
    :sit_out,
    :drop(third, each(Room.all)),
    :sit_out,
  ])
}

test "any Masquerade follows the by-laws" (season: Season) {
  compare_season(season.assembly_moves(), season.chosen(), season.masquerade_moves())
}

test "a Masquerade that opens with items still out follows the by-laws" (moves: [Move; 10]) {
  compare_season(one_left_behind, :usher, moves)
  for confidant in [Guest.admiral, :usher] { compare_season(three_left_behind, confidant, moves) }
}
