// A scene, and what the claims mean by a proper run of them.
import ./ball { Ball, Event }
import ./etiquette { follows_from, is_in_turn, is_proper }

// Something that happened, and the ball as it stood just afterward.
pub data Scene { event: Event, ball: Ball }

// These scenes take the ball from `start` to `end`, by proper steps and no others.
pub spec fn leads_to(start: Ball, scenes: [Scene], end: Ball) -> Bool {
  identical(end, ball_after(start, scenes, scenes.size)) and every at, scene in scenes {
    is_proper(ball_after(start, scenes, at), scene.event, scene.ball)
      and is_in_turn(ball_after(start, scenes, at), scene.event)
      and follows_from(event_after(scenes, at), ball_after(start, scenes, at), scene.event)
  }
}

// No quarrel, match or reconciliation is still to be told, so the evening could end here.
pub spec fn owes_no_scene(scenes: [Scene], end: Ball) -> Bool {
  follows_from(event_after(scenes, scenes.size), end, :departed)
}

pub spec fn event_after(scenes: [Scene], count: Int) -> Event {
  require 0 <= count <= scenes.size

  if count == 0 { :arrived } else { scenes[count - 1].event }
}

spec fn ball_after(start: Ball, scenes: [Scene], count: Int) -> Ball {
  require 0 <= count <= scenes.size

  if count == 0 { start } else { scenes[count - 1].ball }
}

pub spec fn begins_with(scenes: [Scene], earlier: [Scene]) -> Bool {
  earlier.size <= scenes.size and every at, scene in earlier { identical(scenes[at], scene) }
}
