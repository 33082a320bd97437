// What can never go wrong in an evening, said of the whole of it and in a guest's own terms. These
// don't use the wording in etiquette.stet, so a loophole there would show up here.
import ./ball { Item }
import ./evening { Evening, scene_is_proper }
import ./guests { Guest }
import ./programme { have_met }
import ./society { ended_talk, terms_are_mutual }

// Nobody is handed a thing by someone whom the programme hasn't introduced to them by then.
pub proof fn nobody_is_accosted(evening: Evening, at: Int) {
  require 0 <= at < evening.scenes.size

  spec scene = evening.scenes[at]
  claim if scene.event is :passed(_, from, to) {
    have_met(from, to, scene.ball.occasion(), scene.ball.dance)
      and scene.ball.society.terms(from, to) != :quarrelled
  }

  if scene.event is :passed(_, from, to) {
    scene_is_proper(evening, at)
    prove evening.scenes[at - 1].ball.society.are_speaking(from, to)
    prove scene.ball.society.are_speaking(from, to)
    only_the_programme_introduces(evening, at, from, to)
  }
}

// Nothing that you do introduces two guests to each other, or makes strangers of them again.
pub proof fn only_the_programme_introduces(evening: Evening, at: Int, a: Guest, b: Guest) {
  require 0 <= at < evening.scenes.size

  spec ball = evening.scenes[at].ball
  claim (ball.society.terms(a, b) != :strangers) == have_met(a, b, ball.occasion(), ball.dance)

  if at > 0 {
    scene_is_proper(evening, at)
    only_the_programme_introduces(evening, at - 1, a, b)
  }
}

// Your acquaintances are the finders of what has come back so far, and at the Masquerade the one
// whom it opened with. None is forgotten.
pub proof fn you_know_just_the_finders(evening: Evening, at: Int, guest: Guest) {
  require 0 <= at < evening.scenes.size

  spec opening = evening.scenes[0].ball.society
  spec is_confidant = opening.occasion == :masquerade and opening.acquaintances.has(guest)
  claim evening.scenes[at].ball.society.acquaintances.has(guest)
    == (is_confidant or any earlier in 0..=at {
      evening.scenes[earlier].event is :returned(_, _, finder) and finder == guest
    })

  if at > 0 {
    scene_is_proper(evening, at)
    you_know_just_the_finders(evening, at - 1, guest)
  }
}

// Nothing that's out counts as dropped later than now, so what's left from the Assembly comes
// before anything that falls at the Masquerade.
pub proof fn nothing_is_dropped_ahead_of_time(evening: Evening, at: Int) {
  require 0 <= at < evening.scenes.size

  spec ball = evening.scenes[at].ball
  claim every item: Item {
    if ball.errands.get(item) is some(errand) { errand.dropped_at <= ball.now() }
  }

  if at > 0 {
    scene_is_proper(evening, at)
    nothing_is_dropped_ahead_of_time(evening, at - 1)
  }
}

// An item is never back in your hands unless someone who may address you has just put it there.
pub proof fn nothing_comes_home_by_itself(evening: Evening, at: Int, item: Item) {
  require 0 < at < evening.scenes.size

  spec before = evening.scenes[at - 1].ball
  spec scene = evening.scenes[at]
  claim if before.errands.get(item) is some(errand) and not scene.ball.errands.has(item) {
    scene.event == :returned(item, errand.holder, errand.finder)
      and (before.society.acquaintances.has(errand.holder)
        or (errand.holder == :usher and before.occasion() == :assembly))
  }
}

// No heart on the chart promises a match that can't be made.
pub proof fn no_rumour_is_hopeless(evening: Evening, at: Int, a: Guest, b: Guest) {
  require 0 <= at < evening.scenes.size

  spec society = evening.scenes[at].ball.society
  claim if society.terms(a, b) == :talked_of {
    a != b and society.is_unattached(a) and society.is_unattached(b)
  }

  terms_are_mutual(society, a, b)
}

// Nobody is matched who wasn't unattached in the scene before.
pub proof fn only_the_unattached_are_matched(evening: Evening, at: Int, a: Guest, b: Guest) {
  require 0 < at < evening.scenes.size

  spec before = evening.scenes[at - 1].ball.society
  spec after = evening.scenes[at].ball.society
  claim if after.terms(a, b) == :matched and before.terms(a, b) != :matched {
    before.is_unattached(a) and before.is_unattached(b)
  }

  scene_is_proper(evening, at)
}

// Nothing changes behind your back. Two guests' terms change only in a scene that's about them
// both, or in one that matches one of them and has them among the talk that it ends.
pub proof fn no_change_goes_untold(evening: Evening, at: Int, a: Guest, b: Guest) {
  require 0 < at < evening.scenes.size and Int(a) < Int(b)

  spec before = evening.scenes[at - 1].ball.society
  spec after = evening.scenes[at].ball.society
  spec cast = evening.scenes[at].event.cast(before.occasion)
  claim if after.terms(a, b) != before.terms(a, b) and not (cast.has(a) and cast.has(b)) {
    ended_talk(before, after).has((a, b))
      and (cast.has(a) or cast.has(b))
      and before.terms(cast[0], cast[1]) != :matched
      and after.terms(cast[0], cast[1]) == :matched
  }

  scene_is_proper(evening, at)
}
