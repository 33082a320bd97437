// The page's state.
import storage
import ./rules/ball { Item }
import ./rules/evening { Move, trail }
import ./rules/guests { Guest }
import ./rules/letters { letter_for }
import ./rules/programme { Room }
import ./rules/progress { Progress }

// A drop that you're considering. It has no chain if the item would be stranded.
pub data Plan { item: Item, room: Room, finder: Guest, chain: List<Guest>? }

var preferred_item = Item.handkerchief
var chosen_room: Room? = none

live saved = storage.slot("evening", Progress {}, on.outside_change: @chosen_room = none)
live progress = @saved.value

pub live has_moved = not @progress.moves.is_empty()
pub live assembly = @progress.assembly()
pub live evening = @progress.evening()
pub live phase = @progress.phase()

pub live opening = @progress.opening()
pub live occasion = @opening.ball.occasion()
pub live letter = letter_for(@opening)

// The scenes up to the one that's showing. The views draw from these, so they give nothing away.
pub live scenes = @evening.scenes[..min(@progress.scenes_read + 1, @evening.scenes.size)].list()
pub live scene = @scenes[@scenes.size - 1]

pub live items_in_hand = Item.all.filter(item => @evening.ball.is_in_hand(item))

pub live item: Item? = if @items_in_hand.has(@preferred_item) {
  @preferred_item
} else {
  @items_in_hand.first()
}

pub live plan: Plan? = if @phase == :choosing
    and @item is some(item)
    and @chosen_room is some(room) {
  Plan {
    item,
    room,
    finder: programme.finder(@evening.ball.occasion(), @evening.ball.dance, room),
    chain: @evening.forecast(item, room),
  }
} else {
  none
}

// The chain to pick out on the chart, and the guests to light in the house.
pub live route: List<Guest> = if @phase == :reading { trail(@scenes) } else { @plan?.chain else [] }

pub live spotlit: List<Guest> = if @plan is some(plan) {
  [plan.finder]
} else if @phase == :reading {
  @scene.event.cast(@scene.ball.occasion())
} else {
  []
}

pub fn choose_item(choice: Item) { @preferred_item = choice }

pub fn choose_room(room: Room) {
  if @phase == :choosing { @chosen_room = room }
}

// A tab that was frozen may have missed another's saves. A press there was meant for what it was
// showing, so it only brings the tab up to date.
fn change(step: pure fn(edit Progress)) {
  shown = @progress
  @saved.change(newest => if newest == shown { step(edit newest) })
}

pub fn read_on() { change(it => it.read_on()) }
pub fn skip() { change(it => it.skip()) }

// Each of these changes the dance. The company moves, so a room that was chosen means nothing.

pub fn play(move: Move) {
  change(it => it.play(move))
  @chosen_room = none
}

pub fn confide_in(guest: Guest) {
  change(it => it.confide_in(guest))
  @chosen_room = none
}

pub fn undo() {
  change(it => it.undo())
  @chosen_room = none
}

pub fn leave_masquerade() {
  change(it => it.leave_masquerade())
  @chosen_room = none
}

// Clears both balls.
pub fn start_again() {
  change(it => it = Progress {})
  @chosen_room = none
}
