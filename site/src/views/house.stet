// The Assembly Rooms with the front taken off, like a doll's house.
import ../art/belongings { Belonging }
import ../art/figures { Figure }
import ../art/looks { Look, look_of, your_look }
import ../art/scenery { Scenery }
import ../rules/ball { Ball, Item }
import ../rules/guests { Guest }
import ../rules/occasion { Occasion }
import ../rules/programme { Room }
import ../session
import ../story/titles
import ./floor_plan { Spot }

pub view House(ball: Ball) {
  live your_spot = floor_plan.doorway(session.plan?.room else ball.your_room)

  <svg class="house" viewBox="0 0 1000 490" role="group" aria-label="The Assembly Rooms">
    <Shell occasion={ball.occasion()}/>
    for room in Room.all { <Chamber room={room}/> }
    for guest in Guest.all {
      <Person
        name={guest.short_title}
        look={look_of(guest, ball.occasion())}
        spot={floor_plan.spot_of(ball.occasion(), ball.dance, guest)}
        is_lit={session.spotlit.has(guest)}
        is_dancing={
          ball.dance != :interval
            and programme.company(ball.occasion(), ball.dance, :ballroom).has(guest)
        }
      />
    }
    <Person
      name="You"
      look={your_look(ball.occasion())}
      spot={@your_spot}
      is_lit={session.scene.event is :arrived | :returned(_, _, _)}
    />
    for item in Item.all {
      holder = ball.errands.get(item)?.holder
      <Prop
        item={item}
        spot={
          holder.map(guest => floor_plan.spot_of(ball.occasion(), ball.dance, guest))
            else @your_spot
        }
        is_shown={holder is not none or session.phase == :choosing and session.item == item}
      />
    }
  </svg>
}

view Shell(occasion: Occasion) {
  <g aria-hidden="true">
    <radialGradient id="limelight">
      <stop offset="0.45" stop-color="#fffbe0"/>
      <stop offset="1" stop-color="#fffbe0" stop-opacity="0"/>
    </radialGradient>
    <path class="roof" d="M4 38L50 14H120V2H144V14H856V2H880V14H950L996 38Z"/>
    <path class="masonry" d="M0 36H316L500 0L684 36H1000V44H996V490H4V44H0Z"/>
    <text class="inscription" x="500" y="36">{titles.inscription(occasion)}</text>
  </g>
}

view Chamber(room: Room) {
  live bounds = floor_plan.bounds(room)
  live is_open = session.phase == :choosing and session.item is not none

  <g
    class="room"
    transform="translate({@bounds.left} {@bounds.top})"
    role="button"
    tabindex={if @is_open { 0 } else { -1 }}
    aria-label={room.title}
    aria-disabled={not @is_open}
    aria-pressed={session.plan?.room == room}
    on.click={session.choose_room(room)}
    on.keydown.enter={session.choose_room(room)}
    on.keydown.space.prevent={session.choose_room(room)}
  >
    <Scenery room={room} width={@bounds.width} occasion={session.occasion}/>
    <rect class="plaque" x="8" y="8" width="92" height="21" rx="2"/>
    <text x="54" y="23.5">{room.title}</text>
    <rect class="outline" width={@bounds.width} height={scenery.room_height}/>
  </g>
}

view Person(name: Str, look: Look, spot: Spot, is_lit: Bool, is_dancing: Bool = false) {
  <g class="person" class.lit={is_lit} style.translate="{spot.x}px {spot.y}px">
    <ellipse class="limelight" cy="-70" rx="54" ry="80" fill="url(#limelight)"/>
    <g class.dancing={is_dancing} transform="scale({spot.facing.sign} 1)"><Figure look={look}/></g>
    <text y="18">{name}</text>
  </g>
}

// An item is drawn even while it's put away, so that it has somewhere to fly from.
view Prop(item: Item, spot: Spot, is_shown: Bool) {
  <g
    class="prop"
    class.put-away={not is_shown}
    style.translate="{spot.x + 26 * spot.facing.sign}px {spot.y - 58 - 7 * Int(item)}px"
  >
    <Belonging item={item}/>
  </g>
}
