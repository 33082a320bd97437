// Where you decide what to drop, and see who would carry it.
import ../art/belongings { Belonging }
import ../art/heads { Portrait }
import ../art/looks { look_of, your_look }
import ../rules/ball { Ball, Item }
import ../session { Plan }
import ../story/sketches { sketch }

table mischief(item: Item) -> Str {
  :handkerchief => "Matches any unattached pair who pass it."
  :fan          => "Its finder offends whoever takes it next."
  :book         => "Its finder makes up every quarrel."
}

pub view Choice() {
  <section class="choice paper" aria-label="Your move">
    <div class="belongings" role="group" aria-label="What to drop">
      for item in Item.all { <ItemButton item={item}/> }
    </div>
    <div class="forecast" aria-live="polite">
      if session.plan is some(plan) { <Forecast plan={plan}/> } else { <Prompt/> }
    </div>
    <footer>
      <button
        class="ghost"
        autofocus={session.item is none and session.reconsidered is none}
        on.click={session.play(:sit_out)}
      >
        "Sit this one out"
      </button>
      <button
        class="primary"
        disabled={session.plan is none}
        on.click={if session.plan is some(plan) { session.play(:drop(plan.item, plan.room)) }}
      >
        "Let it fall"
      </button>
    </footer>
  </section>
}

view ItemButton(item: Item) {
  live errand = session.evening_so_far.ball.errands.get(item)

  <button
    class="plain belonging"
    aria-label={item.title}
    aria-describedby="mischief-{item.name}"
    aria-pressed={session.item == item}
    autofocus={session.item == item and session.reconsidered is none}
    disabled={@errand is not none}
    on.click={session.choose_item(item)}
  >
    <svg viewBox="-24 -24 48 48" aria-hidden="true"><Belonging item={item}/></svg>
    <b>{item.title}</b>
    <small id="mischief-{item.name}">
      if @errand is some(errand) {
        "Still with {errand.holder.mention()}."
      } else {
        {mischief(item)}
      }
    </small>
  </button>
}

data Advice { heading: Text, text: Text }

// Only the Masquerade can find you with nothing left, as test/never_empty_handed.stet shows.
fn advice(ball: Ball) -> Advice {
  if Item.all.any(item => ball.is_in_hand(item)) {
    return Advice {
      heading: "Where will you be careless?",
      text: "Choose a room in the house above. Whoever stands nearest to you will be the finder.",
    }
  }

  Advice {
    heading: "You have nothing left to drop",
    text: "Nothing that would be thought proper, at least. Sit this one out, and hope for news.",
  }
}

view Prompt() {
  Advice { heading, text } = advice(session.evening_so_far.ball)

  <Portrait look={your_look(session.occasion)}/>
  <div>
    <h3>{heading}</h3>
    <p>{text}</p>
  </div>
}

view Forecast(plan: Plan) {
  <Portrait look={look_of(plan.finder, session.occasion)}/>
  <div>
    <h3>"{plan.finder.title} would find it"</h3>
    <p class="sketch">{sketch(plan.finder)}</p>
    <p class="upshot" class.tone-cold={plan.chain is none}>
      if plan.chain is some(chain) {
        "{chain.map(guest => guest.short_title).join(" → ")} → you"
      } else {
        "There is no way back yet. It would stay with {plan.finder.mention()}."
      }
    </p>
  </div>
}
