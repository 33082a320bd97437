test "everyone is drawn in their own room, and the finder is the nearest to you" {
  (occasion, dance, room) = (each(Occasion.all), each(Dance.all), each(Room.all))
  nearest = spot_of(occasion, dance, programme.finder(occasion, dance, room))
  for guest in programme.company(occasion, dance, room) {
    spot = spot_of(occasion, dance, guest)
    expect doorway(room).x < nearest.x <= spot.x < bounds(room).left + bounds(room).width - 30
    expect spot.y == doorway(room).y
  }
}
