// The chart of who knows whom.
import ../art/belongings { Belonging }
import ../art/heads { Cameo }
import ../art/looks { look_of }
import ../rules/ball { Ball, Item }
import ../rules/guests { Guest }
import ../rules/opinions { opinion_held }
import ../rules/society { Terms }
import ../session
import ./notebook
import ./trail { trail }

// These are placed by hand, so that no two ties cross.
table position(guest: Guest) -> (Int, Int) {
  :duchess       => (60, 54)
  :wren          => (235, 54)
  :lamb          => (390, 54)
  :mrs_broadside => (545, 54)
  :dither        => (165, 128)
  :captain       => (305, 134)
  :admiral       => (470, 122)
  :miss_pounce   => (55, 232)
  :flint         => (215, 236)
  :gloam         => (375, 228)
  :vapour        => (545, 252)
  :lady_pounce   => (130, 334)
  :usher         => (285, 334)
  :doctor        => (440, 334)
}

// The top row has its names above it, out of the way of its ties.
fn is_on_top_row(guest: Guest) -> Bool { position(guest).1 < 100 }

// How far along a tie its heart or its cross goes. Halfway down this one is Lord Dither's name.
table mark_percent(a: Guest, b: Guest) -> Int {
  :dither | :flint => 60
  _       | _      => 50
}

table describe(terms: Terms) -> Str {
  :strangers  => "not introduced"
  :civil      => "speaking"
  :quarrelled => "not speaking"
  :talked_of  => "talked of"
  :matched    => "a match"
}

const drawn_terms: List<Terms> = [:civil, :quarrelled, :talked_of, :matched]

pub view Chart(ball: Ball) {
  live route: List<Guest> = if session.phase == :reading {
    trail(session.scenes)
  } else {
    session.plan?.chain else []
  }

  <section class="chart paper" aria-label="Who knows whom">
    <h2>"Who knows whom"</h2>
    <svg viewBox="0 0 600 386">
      <Route chain={@route}/>
      for terms in drawn_terms {
        for pair in ball.society.pairs(terms) key "{pair.0.name} {pair.1.name}" {
          <g
            class="tie"
            role="img"
            aria-label="{pair.0.title} and {pair.1.title}: {describe(terms)}"
          >
            <Tie
              from={position(pair.0)}
              to={position(pair.1)}
              terms={terms}
              percent={mark_percent(pair.0, pair.1)}
            />
          </g>
        }
      }
      for guest in Guest.all {
        <Sitter ball={ball} guest={guest}/>
        if ball.society.is_unattached(guest) { <Unattached guest={guest}/> }
      }
      for item in Item.all {
        if ball.errands.get(item) is some(errand) { <Token item={item} holder={errand.holder}/> }
      }
    </svg>
    <Legend/>
  </section>
}

view Route(chain: [Guest]) {
  <g class="route">
    <polyline points={chain.map(guest => "{position(guest).0},{position(guest).1}").join(" ")}/>
    for guest in chain {
      <ellipse cx={position(guest).0} cy={position(guest).1} rx="31" ry="37"/>
    }
  </g>
}

// Each item has its own height, since one guest may be holding several.
view Token(item: Item, holder: Guest) {
  (x, y) = position(holder)

  <g
    class="token"
    style.translate="{x - 28}px {y + 16 - 16 * Int(item)}px"
    role="img"
    aria-label="{holder.title} has your {item.name}"
  >
    <g transform="scale(0.8)"><Belonging item={item}/></g>
  </g>
}

view Tie(from: (Int, Int), to: (Int, Int), terms: Terms, percent: Int = 50) {
  (x, y) = (
    (from.0 * (100 - percent) + to.0 * percent) / 100,
    (from.1 * (100 - percent) + to.1 * percent) / 100,
  )

  <g class="terms-{terms.name}">
    <line x1={from.0} y1={from.1} x2={to.0} y2={to.1}/>
    <g transform="translate({x} {y})">
      match terms {
        :quarrelled => <path d="M-5 -5L5 5M5 -5L-5 5"/>
        :talked_of | :matched => <path d="M0 8C-15 -2 -6 -12 0 -4C6 -12 15 -2 0 8Z"/>
        :strangers | :civil => {}
      }
    </g>
  </g>
}

view Sitter(ball: Ball, guest: Guest) {
  <g
    class="sitter"
    class.entitled={ball.society.may_address_you(guest)}
    transform="translate({position(guest).0} {position(guest).1})"
    role="button"
    tabindex="0"
    aria-label="Look up {guest.mention()}"
    aria-describedby={
      if ball.society.is_unattached(guest) { "unattached-{guest.name}" } else { none }
    }
    on.click={notebook.look_up(guest)}
    on.keydown.enter={notebook.look_up(guest)}
    on.keydown.space.prevent={notebook.look_up(guest)}
  >
    <g transform="scale(0.68)"><Cameo look={look_of(guest, ball.occasion())}/></g>
    <text y={if is_on_top_row(guest) { -38 } else { 47 }}>
      {guest.short_title}
    </text>
    if opinion_held(ball, guest) is some(opinion) {
      <g transform="translate(22 -21)"><Seal is_warm={opinion.is_warm}/></g>
    }
  </g>
}

// This isn't in the Sitter, since a screen reader skips what's inside a button. It has the one
// corner of the portrait that's clear of the name, the seal and the belongings.
view Unattached(guest: Guest) {
  (x, y) = position(guest)

  <g
    class="unattached"
    id="unattached-{guest.name}"
    transform="translate({x + 24} {y + 17})"
    role="img"
    aria-label="{guest.title} is unattached"
  >
    <Lozenge/>
  </g>
}

view Lozenge() { <path class="lozenge" d="M0 -11L8.5 0L0 11L-8.5 0Z"/> }

view Seal(is_warm: Bool) {
  <g class="seal" class.warm={is_warm} class.cold={not is_warm}>
    <circle r="8.5"/>
    <path d={if is_warm { "M-4 0H4M0 -4V4" } else { "M-4 0H4" }}/>
  </g>
}

view Legend() {
  <ul class="legend">
    for terms in drawn_terms {
      <li>
        <svg viewBox="0 -10 40 20" aria-hidden="true">
          <Tie from={(0, 0)} to={(40, 0)} terms={terms}/>
        </svg>
        {describe(terms)}
      </li>
    }
    <li>
      <svg viewBox="-12 -12 24 24" aria-hidden="true"><Lozenge/></svg>
      "unattached"
    </li>
    <li>
      <svg viewBox="-10 -10 20 20" aria-hidden="true"><ellipse class="gilt" rx="6.5" ry="8"/></svg>
      "may address you"
    </li>
    for is_warm in [true, false] {
      <li>
        <svg viewBox="-10 -10 20 20" aria-hidden="true"><Seal is_warm={is_warm}/></svg>
        if is_warm { "thinks well of you" } else { "does not" }
      </li>
    }
  </ul>
}
