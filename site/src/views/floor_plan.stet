// Where the rooms and the people in them are drawn.
import ../art/scenery { floor_level }
import ../rules/occasion { Occasion }
import ../rules/guests { Guest }
import ../rules/programme { Dance, Room }

const door_offset = 34
const elbow_room = 73

pub data Bounds { left: Int, top: Int, width: Int }

pub table Facing | sign: Int {
  left           | -1
  right          | 1
}

// Where someone's feet are.
pub data Spot { x: Int, y: Int, facing: Facing }

pub table bounds(room: Room) -> Bounds {
  :card_room => Bounds { left: 14, top: 46, width: 292 }
  :ballroom  => Bounds { left: 316, top: 46, width: 368 }
  :tea_room  => Bounds { left: 694, top: 46, width: 292 }
  :orangery  => Bounds { left: 14, top: 268, width: 292 }
  :pump_room => Bounds { left: 316, top: 268, width: 368 }
  :terrace   => Bounds { left: 694, top: 268, width: 292 }
}

pub fn doorway(room: Room) -> Spot {
  Spot { x: bounds(room).left + door_offset, y: bounds(room).top + floor_level + 8, facing: :right }
}

// The company line up from the door and face it, except that the second turns to talk to a third.
pub fn spot_of(occasion: Occasion, dance: Dance, guest: Guest) -> Spot {
  for room in Room.all {
    company = programme.company(occasion, dance, room)
    place = company.find(guest) else continue
    door = doorway(room)
    facing: Facing = if place == 1 and company.size > 2 { :right } else { :left }
    return Spot { x: door.x + (place + 1) * elbow_room, y: door.y, facing }
  }

  panic("the programme leaves out a guest")
}
