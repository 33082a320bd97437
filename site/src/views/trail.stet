// The way that the chart picks out while the story is being told.
import ../rules/ball { Item }
import ../rules/guests { Guest }
import ../rules/scenes { Scene }

// The hands that the latest item to move has been through, since the dance began.
pub fn trail(scenes: [Scene]) -> List<Guest> {
  var hands = List<Guest>(), moving: Item? = none
  for scene in scenes {
    match scene.event {
      :began(_) => (hands, moving) = ([], none)
      :found(item, finder) => (hands, moving) = ([finder], item)
      :passed(item, _, to) if moving == item => hands.push(to)
      :passed(item, from, to) => (hands, moving) = ([from, to], item)
      :returned(item, bearer, _) if moving != item => (hands, moving) = ([bearer], item)
      else => {}
    }
  }

  hands
}
