// The seasons that tests share.
import ./ball { Item }
import ./evening { Evening, Move }
import ./guests { Guest }
import ./programme { Room }

pub const good_assembly: List<Move> = [
  :drop(:book, :card_room), :drop(:handkerchief, :orangery), :drop(:book, :orangery),
  :drop(:fan, :card_room), :drop(:fan, :tea_room), :drop(:handkerchief, :terrace), :sit_out,
  :sit_out,
]

// With Miss Flint as your confidant, these follow the good Assembly to make the good season.
pub const good_masquerade: List<Move> = [
  :drop(:handkerchief, :pump_room), :drop(:fan, :orangery), :drop(:handkerchief, :tea_room),
  :drop(:book, :pump_room), :drop(:handkerchief, :ballroom), :drop(:handkerchief, :orangery),
  :drop(:handkerchief, :terrace), :drop(:fan, :pump_room),
]

pub const all_sat_out = List.filled(8, Move.sit_out)

// The Admiral is left with the handkerchief.
pub const one_left_behind = List.filled(7, Move.sit_out) + [Move.drop(:handkerchief, :terrace)]

pub const three_left_behind: List<Move> = [
  :drop(:handkerchief, :card_room), :sit_out, :drop(:fan, :orangery), :drop(:fan, :ballroom),
  :sit_out, :drop(:handkerchief, :orangery), :drop(:fan, :card_room), :drop(:book, :orangery),
]

pub fn as_moves(drops: [(Item, Room)]) -> List<Move> {
  drops.map(((item, room)) => Move.drop(item, room))
}

// A season for a test to generate. A drop that isn't allowed is passed over, and the dances that
// are left are sat out.
pub data Season { assembly: [(Item, Room); 8], confidant: u8, masquerade: [(Item, Room); 8] }

pub fn Season.assembly_moves(self) -> List<Move> { as_moves(@assembly) + all_sat_out }

pub fn Season.masquerade_moves(self) -> List<Move> { as_moves(@masquerade) + all_sat_out }

pub fn Season.midnight(self) -> Evening { Evening.after(@assembly_moves()) }

pub fn Season.chosen(self) -> Guest {
  offered = @midnight().confidants()
  offered[Int(@confidant) % offered.size]
}

pub fn Season.opening(self) -> Evening { @midnight().masquerade(@chosen()) }

pub fn Season.both_balls(self) -> List<Evening> {
  [@midnight(), @opening().followed_by(@masquerade_moves())]
}
