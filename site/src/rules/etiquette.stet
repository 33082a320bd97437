// What one scene may do to the ball. Nothing here runs: it's the wording of the rules, which each
// step in ball.stet and every scene of an evening is proved to keep.
import ./ball { Ball, Errand, Event, Item }
import ./chain { has_no_chain, is_next_on_shortest_chain }
import ./guests { Guest }
import ./programme { Dance, company, news_of }
import ./society { Society, has_same_terms, makes_match, puts_on_terms, sees_together }

pub spec fn is_proper(before: Ball, event: Event, after: Ball) -> Bool {
  opaque
  moves_items_properly(before, event, after)
    and introduces_you_properly(before.society, event, after.society)
    and changes_terms_properly(before.society, event, after.society)
    and forms_opinions_properly(before, event, after)
    and keeps_time(before.dance, event, after.dance)
    and after.occasion() == before.occasion()
}

// The dances come in order. The ball opens in the Minuet, so that follows itself.
spec fn keeps_time(before: Dance, event: Event, after: Dance) -> Bool {
  :began(dance) = event else return after == before
  after == dance and (Int(dance) == Int(before) + 1 or (dance == :minuet and before == :minuet))
}

spec fn moves_items_properly(before: Ball, event: Event, after: Ball) -> Bool {
  match event {
    :found(item, finder) => not before.errands.has(item)
      and company(before.occasion(), before.dance, after.your_room).first() == finder
      and moves_only(before, after, item, Errand {
        finder,
        holder: finder,
        dropped_at: before.now(),
      })
    :passed(item, from, to) => before.errands.get(item) is some(errand)
      and errand.holder == from
      and is_next_on_shortest_chain(before.society, from, to)
      and moves_only(before, after, item, Errand { ..errand, holder: to })
    :returned(item, bearer, finder) => before.errands.get(item) is some(errand)
      and errand.holder == bearer
      and errand.finder == finder
      and before.society.may_address_you(bearer)
      and moves_only(before, after, item, none)
    :kept(item, holder) => before.errands.get(item) is some(errand)
      and errand.holder == holder
      and has_no_chain(before.society, holder)
      and identical(after, before)
    else => identical(after.errands, before.errands)
  }
}

spec fn moves_only(before: Ball, after: Ball, item: Item, errand: Errand?) -> Bool {
  every other: Item {
    after.errands.get(other) == if other == item { errand } else { before.errands.get(other) }
  }
}

// You know everyone you knew before, and the finder of what has just come back, and nobody else.
spec fn introduces_you_properly(before: Society, event: Event, after: Society) -> Bool {
  every guest: Guest {
    after.acquaintances.has(guest)
      == (before.acquaintances.has(guest) or (event is :returned(_, _, finder) and finder == guest))
  }
}

// How two guests stand changes only in a scene that says so, and only the news introduces them.
spec fn changes_terms_properly(before: Society, event: Event, after: Society) -> Bool {
  match event {
    :began(dance) => match news_of(before.occasion, dance) {
      :no_news => has_same_terms(before, after)
      :introduced(a, b) if before.terms(a, b) == :strangers =>
        puts_on_terms(before, after, a, b, :civil)
      :quarrelled(a, b) if before.terms(a, b) != :strangers =>
        puts_on_terms(before, after, a, b, :quarrelled)
      :introduced(_, _) | :quarrelled(_, _) => has_same_terms(before, after)
      :seen_together(a, b) => sees_together(before, after, a, b, false)
    }
    :talked_of(a, b) => may_court(before, a, b) and puts_on_terms(before, after, a, b, :talked_of)
    :matched(a, b) => may_court(before, a, b) and makes_match(before, after, a, b)
    :quarrelled(a, b) =>
      before.are_speaking(a, b) and puts_on_terms(before, after, a, b, :quarrelled)
    :reconciled(a, b) =>
      before.terms(a, b) == :quarrelled and puts_on_terms(before, after, a, b, :civil)
    else => has_same_terms(before, after)
  }
}

pub spec fn may_court(society: Society, a: Guest, b: Guest) -> Bool {
  a != b and society.are_speaking(a, b) and society.is_unattached(a) and society.is_unattached(b)
}

// Whoever takes an item judges you by it from then on, and nobody else's opinion changes.
spec fn forms_opinions_properly(before: Ball, event: Event, after: Ball) -> Bool {
  match event {
    :found(item, carrier) | :passed(item, _, carrier) => every guest: Guest {
      after.last_held.get(guest)
        == if guest == carrier { item } else { before.last_held.get(guest) }
    }
    else => identical(after.last_held, before.last_held)
  }
}

// The mischief that each item does is told in the very next scene, and nothing else does any.
// `ball` is as it stood between the two.
pub spec fn follows_from(cause: Event, ball: Ball, next: Event) -> Bool {
  match cause {
    :passed(:fan, from, to) if ball.errands.get(:fan)?.finder == from =>
      next == :quarrelled(from, to)
    :passed(item, from, to) if may_court(ball.society, from, to) => if item == :handkerchief
        or ball.society.terms(from, to) == :talked_of {
      next == :matched(from, to)
    } else {
      next == :talked_of(from, to)
    }
    :found(:book, reader) | :reconciled(reader, _) if has_a_quarrel(ball.society, reader) =>
      next is :reconciled(penitent, _) and penitent == reader
    else => next is not (:talked_of(_, _) | :matched(_, _) | :quarrelled(_, _) | :reconciled(_, _))
  }
}

spec fn has_a_quarrel(society: Society, guest: Guest) -> Bool {
  any other: Guest { society.terms(guest, other) == :quarrelled }
}

// An item that has been waiting doesn't move while one that was dropped earlier has a way back. And
// no dance ends while any has one, since the next one's news might close it again.
pub spec fn is_in_turn(before: Ball, event: Event) -> Bool {
  match event {
    :passed(item, _, _) | :returned(item, _, _) => may_go(before, item)
    :began(_) | :departed => is_settled(before)
    else => true
  }
}

pub spec fn is_settled(ball: Ball) -> Bool {
  every _, errand in ball.errands { has_no_chain(ball.society, errand.holder) }
}

pub spec fn may_go(ball: Ball, item: Item) -> Bool {
  errand = ball.errands.get(item) else return false
  errand.dropped_at == ball.now() or every _, other in ball.errands {
    other.dropped_at >= errand.dropped_at or has_no_chain(ball.society, other.holder)
  }
}
