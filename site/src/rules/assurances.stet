// What can never go wrong in an evening, said of the whole of it and in a guest's own terms. These
// don't use the wording in etiquette.stet, so a loophole there would show up here.
import ./ball { Item }
import ./evening { Evening, scene_is_proper }
import ./guests { Guest }
import ./programme { Dance, are_old_acquaintances }

// Nobody is handed a thing by someone whom the programme hasn't introduced to them by then.
pub proof fn nobody_is_accosted(evening: Evening, at: Int) {
  require 0 <= at < evening.scenes.size

  spec scene = evening.scenes[at]
  claim if scene.event is :passed(_, from, to) {
    have_met(from, to, scene.ball.dance) and scene.ball.society.terms(from, to) != :quarrelled
  }

  if scene.event is :passed(_, from, to) {
    scene_is_proper(evening, at)
    prove evening.scenes[at - 1].ball.society.are_speaking(from, to)
    prove scene.ball.society.are_speaking(from, to)
    only_the_programme_introduces(evening, at, from, to)
  }
}

// Nothing that you do introduces two guests to each other, or makes strangers of them again.
pub proof fn only_the_programme_introduces(evening: Evening, at: Int, a: Guest, b: Guest) {
  require 0 <= at < evening.scenes.size

  spec ball = evening.scenes[at].ball
  claim (ball.society.terms(a, b) != :strangers) == have_met(a, b, ball.dance)

  if at > 0 {
    scene_is_proper(evening, at)
    only_the_programme_introduces(evening, at - 1, a, b)
  }
}

spec fn have_met(a: Guest, b: Guest, now: Dance) -> Bool {
  are_old_acquaintances(a, b) or any dance: Dance {
    Int(dance) <= Int(now) and (dance.news == :introduced(a, b) or dance.news == :introduced(b, a))
  }
}

// Your acquaintances are the finders of what has come back so far. None is forgotten.
pub proof fn you_know_just_the_finders(evening: Evening, at: Int, guest: Guest) {
  require 0 <= at < evening.scenes.size
  claim evening.scenes[at].ball.society.acquaintances.has(guest) == any earlier in 0..=at {
    evening.scenes[earlier].event is :returned(_, _, finder) and finder == guest
  }

  if at > 0 {
    scene_is_proper(evening, at)
    you_know_just_the_finders(evening, at - 1, guest)
  }
}

// An item is never back in your hands unless someone who may address you has just put it there.
pub proof fn nothing_comes_home_by_itself(evening: Evening, at: Int, item: Item) {
  require 0 < at < evening.scenes.size

  spec before = evening.scenes[at - 1].ball
  spec scene = evening.scenes[at]
  claim if before.errands.get(item) is some(errand) and not scene.ball.errands.has(item) {
    scene.event == :returned(item, errand.holder, errand.finder)
      and (errand.holder == :usher or before.society.acquaintances.has(errand.holder))
  }
}
