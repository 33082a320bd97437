// The ball at one instant, and the single steps by which it changes.
import ./chain { shortest_chain }
import ./etiquette { is_proper, may_court }
import ./guests { Guest }
import ./occasion { Occasion }
import ./programme { Dance, Room, news_of }
import ./society { Society, has_same_terms, has_same_ways }

pub table Item | title: Str {
  handkerchief | "Handkerchief"
  fan          | "Fan"
  book         | "Book"
}

pub type Event =
  | arrived
  | began(Dance)
  | found(item: Item, finder: Guest)
  | passed(item: Item, from: Guest, to: Guest)
  | kept(item: Item, holder: Guest)
  | returned(item: Item, bearer: Guest, finder: Guest)
  | talked_of(Guest, Guest)
  | matched(Guest, Guest)
  | quarrelled(Guest, Guest)
  | reconciled(Guest, Guest)
  | departed

// The guests who take part in an event.
pub fn Event.cast(self, occasion: Occasion) -> List<Guest> {
  match self {
    :arrived | :departed => []
    :began(dance) => match news_of(occasion, dance) {
      :no_news => []
      :introduced(a, b) | :quarrelled(a, b) | :seen_together(a, b) => [a, b]
    }
    :found(_, guest) | :kept(_, guest) => [guest]
    :passed(_, a, b) | :returned(_, a, b) => [a, b]
    :talked_of(a, b) | :matched(a, b) | :quarrelled(a, b) | :reconciled(a, b) => [a, b]
  }
}

// An item that you've dropped and haven't yet had back. `dropped_at` is as `Ball.now` gave it.
pub data Errand { finder: Guest, holder: Guest, dropped_at: Int }

pub type Ball {
  pub readonly dance: Dance = :minuet,
  pub readonly your_room: Room = :ballroom,
  pub readonly society: Society,
  pub readonly errands: Map<Item, Errand> = Map(),
  // A guest judges you by the last thing of yours that came into their hands.
  pub readonly last_held: Map<Guest, Item> = Map(),
}

pub fn Ball.new() -> Ball {
  claim opens_assembly(result)

  Ball { society: programme.society_on_arrival() }
}

// You have all your belongings, and know nobody. The guests know just their old acquaintances.
pub spec fn opens_assembly(ball: Ball) -> Bool {
  ball.occasion() == :assembly
    and ball.dance == :minuet
    and ball.errands.size == 0
    and ball.last_held.size == 0
    and ball.society.acquaintances.size == 0
    and programme.has_only_old_ties(ball.society)
}

// The guests know just those whom they knew at the Assembly's end, and whatever is out was dropped
// there.
pub spec fn opens_masquerade(ball: Ball) -> Bool {
  ball.occasion() == :masquerade
    and ball.dance == :minuet
    and (every item: Item {
      if ball.errands.get(item) is some(errand) { errand.dropped_at < ball.now() }
    })
    and programme.has_only_assembly_ties(ball.society)
}

// The ball as the Masquerade opens, if this is how the Assembly ended.
pub fn Ball.masked(self, confidant: Guest) -> Ball {
  claim carries_over(self, confidant, result)

  Ball { society: @society.masked(confidant), errands: @errands, last_held: @last_held }
}

// Nothing changes among the guests, no item changes hands, and you know just your confidant.
pub spec fn carries_over(midnight: Ball, confidant: Guest, opening: Ball) -> Bool {
  opening.occasion() == :masquerade
    and opening.dance == :minuet
    and has_same_terms(midnight.society, opening.society)
    and identical(opening.errands, midnight.errands)
    and identical(opening.last_held, midnight.last_held)
    and every guest: Guest {
      opening.society.acquaintances.has(guest) == (guest == confidant)
    }
}

// As the Masquerade opens, your confidant is your one acquaintance.
pub fn Ball.confidant(self) -> Guest? {
  Guest.all.first_where(guest => @society.acquaintances.has(guest))
}

// How many of the season's dances have gone before this one.
pub fn Ball.now(self) -> Int { Int(@occasion()) * Dance.all.size + Int(@dance) }

pub fn Ball.occasion(self) -> Occasion { @society.occasion }

pub fn Ball.is_in_hand(self, item: Item) -> Bool { not @errands.has(item) }

pub fn Ball.drop(edit self, item: Item, room: Room) -> Event {
  proved require @is_in_hand(item)
  claim result is :found(found, _) and found == item and @your_room == room
  claim is_proper(old self, result, self) and identical(@society, old @society)

  finder = programme.finder(@occasion(), @dance, room)
  @your_room = room
  @errands[item] = Errand { finder, holder: finder, dropped_at: @now() }
  @last_held[finder] = item
  :found(item, finder)
}

// Moves an item one pair of hands nearer to you, if there's a way.
pub fn Ball.carry(edit self, item: Item) -> Event {
  require not @is_in_hand(item)
  spec errand = old @errands[item]
  claim is_proper(old self, result, self)
  claim match result {
    :passed(moved, _, _) | :kept(moved, _) => moved == item and identical(@society, old @society)
    :returned(moved, _, _) => moved == item
    else => false
  }

  // Nothing is ever handed to a stranger, or across a quarrel.
  claim if @errands.get(item) is some(now) and now.holder != errand.holder {
    (old @society).terms(errand.holder, now.holder) is not (:strangers | :quarrelled)
  }

  Errand { finder, holder, .. } = @errands[item]
  chain = shortest_chain(@society, holder) else return :kept(item, holder)
  if chain.get(1) is some(next) {
    @errands[item].holder = next
    @last_held[next] = item
    return :passed(item, holder, next)
  }

  _ = @errands.swap_remove(item)
  @society.introduce_to_you(finder)
  :returned(item, holder, finder)
}

pub fn Ball.begin(edit self, dance: Dance) -> Event {
  claim result == :began(dance)
  claim if (old @dance).next() == dance { is_proper(old self, result, self) }
  claim leaves_your_affairs_alone(old self, self)

  @dance = dance
  match news_of(@occasion(), dance) {
    :no_news => {}
    :introduced(a, b) => @society.introduce(a, b)
    :quarrelled(a, b) => @society.quarrel(a, b)
    :seen_together(a, b) => @society.see_together(a, b)
  }

  :began(dance)
}

// Returns what the town makes of seeing this item change hands, if anything.
pub fn Ball.gossip(edit self, item: Item, from: Guest, to: Guest) -> Event? {
  claim match result {
    some(talk) => (talk == :talked_of(from, to) or talk == :matched(from, to))
      and is_proper(old self, talk, self)
    none => identical(self, old self)
  }

  claim (result is none) == not may_court(old @society, from, to)
  claim if result is some(talk) {
    (talk == :matched(from, to))
      == (item == :handkerchief or old @society.terms(from, to) == :talked_of)
  }

  claim leaves_your_affairs_alone(old self, self) and has_same_ways(@society, old @society)

  before = @society.terms(from, to)
  @society.see_together(from, to, has_token: item == :handkerchief)
  after = @society.terms(from, to)
  if after == before { return none }
  if after == :matched { :matched(from, to) } else { :talked_of(from, to) }
}

pub fn Ball.quarrel(edit self, offender: Guest, offended: Guest) -> Event {
  claim result == :quarrelled(offender, offended)
  claim if old @society.are_speaking(offender, offended) { is_proper(old self, result, self) }
  claim leaves_your_affairs_alone(old self, self)

  @society.quarrel(offender, offended)
  :quarrelled(offender, offended)
}

pub fn Ball.reconcile(edit self, penitent: Guest, other: Guest) -> Event {
  claim result == :reconciled(penitent, other)
  claim if old @society.terms(penitent, other) == :quarrelled { is_proper(old self, result, self) }
  claim leaves_your_affairs_alone(old self, self)

  @society.reconcile(penitent, other)
  :reconciled(penitent, other)
}

// No item moves, and nobody is introduced to you.
spec fn leaves_your_affairs_alone(before: Ball, after: Ball) -> Bool {
  identical(after.errands, before.errands)
    and after.society.acquaintances == before.society.acquaintances
    and after.occasion() == before.occasion()
}
