// The seasons that tests share, and their ways of playing them.
import ./ball { Event, Item }
import ./evening { Evening, Move }
import ./guests { Guest }
import ./programme { Room }
import ./progress { Progress }

pub const good_assembly: List<Move> = [
  :drop(:book, :card_room), :drop(:handkerchief, :orangery), :drop(:book, :orangery),
  :drop(:fan, :card_room), :drop(:fan, :tea_room), :drop(:handkerchief, :terrace), :sit_out,
  :sit_out,
]

// With Miss Flint as your confidant, these follow the good Assembly to make the good season.
pub const good_masquerade: List<Move> = [
  :drop(:handkerchief, :pump_room), :drop(:fan, :orangery), :drop(:handkerchief, :tea_room),
  :drop(:book, :pump_room), :drop(:handkerchief, :ballroom), :drop(:handkerchief, :orangery),
  :drop(:handkerchief, :terrace), :drop(:fan, :pump_room),
]

pub const all_sat_out = List.filled(8, Move.sit_out)

// The Admiral is left with the handkerchief.
pub const one_left_behind = List.filled(7, Move.sit_out) + [Move.drop(:handkerchief, :terrace)]

pub const three_left_behind: List<Move> = [
  :drop(:handkerchief, :card_room), :sit_out, :drop(:fan, :orangery), :drop(:fan, :ballroom),
  :sit_out, :drop(:handkerchief, :orangery), :drop(:fan, :card_room), :drop(:book, :orangery),
]

pub fn as_moves(drops: [(Item, Room)]) -> List<Move> {
  drops.map(((item, room)) => Move.drop(item, room))
}

// A season for a test to generate. It has a drop for every dance, and some may be thwarted.
pub data Season { assembly: [(Item, Room); 8], confidant: u8, masquerade: [(Item, Room); 8] }

pub fn Season.assembly_moves(self) -> List<Move> { as_moves(@assembly) }

pub fn Season.masquerade_moves(self) -> List<Move> { as_moves(@masquerade) }

pub fn Season.midnight(self) -> Evening { Evening.after(@assembly_moves()) }

pub fn Season.chosen(self) -> Guest {
  offered = @midnight().confidants()
  offered[Int(@confidant) % offered.size]
}

pub fn Season.opening(self) -> Evening { @midnight().masquerade(@chosen()) }

pub fn Season.both_balls(self) -> List<Evening> {
  [@midnight(), @opening().attempting(@masquerade_moves())]
}

// The events that this move leads to.
pub fn events_of(evening: Evening, move: Move) -> List<Event> {
  evening.with_move(move).scenes[evening.scenes.size..].map(scene => scene.event)
}

// The items that come home among these events, in order.
pub fn homecomings(events: [Event]) -> List<Item> {
  events.filter_map(event => if event is :returned(item, _, _) { item } else { none })
}

// Plays as a person would, who sits out when the thing that they meant to drop isn't to hand. Up to
// `unread` of the last move's scenes are left unread. Tests compare this with the game's own way of
// playing a list of moves, so it mustn't use that.
pub fn by_hand(take progress: Progress, moves: [Move], unread: Int = 0) -> Progress {
  for move in moves {
    progress.skip()
    is_out = move is :drop(item, _) and progress.evening().ball.errands.has(item)
    progress.play(if is_out { :sit_out } else { move })
  }

  progress.scenes_read = max(progress.scenes_read, progress.evening().scenes.size - unread)
  progress
}

// An Assembly, played by hand.
pub fn progress_after(moves: [Move], unread: Int = 0) -> Progress {
  by_hand(Progress {}, moves, unread: unread)
}

// The Masquerade that follows an Assembly, both played by hand.
pub fn masked_progress(
  assembly: [Move],
  confidant: Guest,
  moves: [Move],
  unread: Int = 0,
) -> Progress {
  var progress = progress_after(assembly)
  progress.confide_in(confidant)
  by_hand(progress, moves, unread: unread)
}
