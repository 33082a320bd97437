// The page's state.
import storage
import ./rules/ball { Item }
import ./rules/evening { Move }
import ./rules/guests { Guest }
import ./rules/letters { letter_for }
import ./rules/programme { Dance, Room }
import ./rules/progress { Progress }

// A drop that you're considering. It has no chain if the item would be stranded.
pub data Plan { item: Item, room: Room, finder: Guest, chain: List<Guest>? }

// A look back at an earlier dance, and the item and room that you had picked out before it.
data Detour { dance: Dance, item: Item, room: Room? }

var preferred_item = Item.handkerchief
var chosen_room: Room? = none
var detour: Detour? = none

// This goes up whenever another tab saves, so that a task can restart on it, as the one that closes
// an open question does. The number itself means nothing.
pub var saves_heard_from_other_tabs = 0

live saved = storage.slot("evening", Progress {}, on.outside_change: hear_other_tab_save())
live progress = @saved.value

// There's something to undo or to clear once you've moved at the Assembly. That's so all through
// the Masquerade too, where before your first move there's still the confidant to take back.
pub live has_season_begun = not @progress.moves.is_empty()

pub live moves = @progress.moves_tonight()
pub live assembly = @progress.assembly()

// While you reconsider a dance, the page shows the evening as it stood then.
pub live reconsidered: Dance? = @detour?.dance
live in_view = if @reconsidered is some(dance) { @progress.back_at(dance) } else { @progress }
pub live phase = @in_view.phase()

// This stops at the move whose scene is showing. While a change is being told, it lacks the later
// moves, which `moves` and `Progress.evening` have.
pub live evening_so_far = @in_view.evening_so_far()

pub live opening = @progress.opening()
pub live occasion = @opening.ball.occasion()
pub live letter = letter_for(@opening)
pub live thwarted = @opening.thwarted(@moves)

// The scenes up to the one that's showing. The views draw from these, so they give nothing away.
pub live scenes =
  @evening_so_far.scenes[..min(@in_view.scenes_read + 1, @evening_so_far.scenes.size)].list()

pub live scene = @scenes[@scenes.size - 1]

pub live items_in_hand = Item.all.filter(item => @evening_so_far.ball.is_in_hand(item))

pub live item: Item? = if @items_in_hand.has(@preferred_item) {
  @preferred_item
} else {
  @items_in_hand.first()
}

pub live plan: Plan? = if @phase == :choosing
    and @item is some(item)
    and @chosen_room is some(room) {
  Plan {
    item,
    room,
    finder: programme.finder(@evening_so_far.ball.occasion(), @evening_so_far.ball.dance, room),
    chain: @evening_so_far.forecast(item, room),
  }
} else {
  none
}

// The guests to light in the house.
pub live spotlit: List<Guest> = if @plan is some(plan) {
  [plan.finder]
} else if @phase == :reading {
  @scene.event.cast(@scene.ball.occasion())
} else {
  []
}

pub fn choose_item(choice: Item) { @preferred_item = choice }

pub fn choose_room(room: Room) {
  if @phase == :choosing { @chosen_room = room }
}

pub fn reconsider(dance: Dance) {
  claim never uses Storage

  leave_as_it_was()
  @detour = Detour { dance, item: @preferred_item, room: @chosen_room }
  @chosen_room = none
}

pub fn leave_as_it_was() {
  claim never uses Storage

  ended = @detour.take() else return
  @preferred_item = ended.item
  @chosen_room = ended.room
}

fn forget_plans() {
  @detour = none
  @chosen_room = none
}

fn hear_other_tab_save() {
  @saves_heard_from_other_tabs += 1
  forget_plans()
}

// A tab that was frozen may have missed another's saves. A press there was meant for what it was
// showing, so it only brings the tab up to date.
fn change(step: pure fn(edit Progress)) {
  shown = @progress
  @saved.change(newest => if newest == shown { step(edit newest) })
}

pub fn read_on() { change(it => it.read_on()) }
pub fn skip() { change(it => it.skip()) }

// Each of these changes the dance. The company moves, so a room that was chosen means nothing.

pub fn play(move: Move) {
  match copy @reconsidered {
    some(dance) => change(it => it.change_move(dance, move))
    none => change(it => it.play(move))
  }

  forget_plans()
}

pub fn confide_in(guest: Guest) {
  change(it => it.confide_in(guest))
  forget_plans()
}

pub fn undo() {
  if @detour is not none { return leave_as_it_was() }
  change(it => it.undo())
  forget_plans()
}

pub fn leave_masquerade() {
  change(it => it.leave_masquerade())
  forget_plans()
}

// Forgets both balls.
pub fn clear_season() {
  change(it => it = Progress {})
  forget_plans()
}
