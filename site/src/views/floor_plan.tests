test "everyone is drawn in their own room, and the finder is the nearest to you" {
  (dance, room) = (each(Dance.all), each(Room.all))
  nearest = spot_of(dance, programme.finder(dance, room))
  for guest in programme.company(dance, room) {
    spot = spot_of(dance, guest)
    expect doorway(room).x < nearest.x <= spot.x < bounds(room).left + bounds(room).width - 30
    expect spot.y == doorway(room).y
  }
}
