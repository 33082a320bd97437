// The papers that you keep in your reticule.
import widgets/tabs
import ../art/heads { Portrait }
import ../art/looks { look_of }
import ../rules/ball { Ball }
import ../rules/evening { Evening }
import ../rules/guests { Guest }
import ../rules/opinions { friends, opinion_held }
import ../rules/scenes { Scene }
import ../rules/society { Attachment }
import ../session
import ../story/aunt
import ../story/maskers { costume }
import ../story/sketches { sketch }
import ../story/telling { tell }

table Leaf | title: Str {
  letter   | "Aunt’s letter"
  whos_who | "Who’s who"
  diary    | "Diary"
}

var leaf = Leaf.letter
var subject = guests.master_of_ceremonies

pub fn open_letter() { @leaf = :letter }

pub fn look_up(guest: Guest) {
  @leaf = :whos_who
  @subject = guest
}

pub view Notebook() {
  <section class="notebook paper">
    <tabs.Tabs
      id="notebook"
      aria-label="Your papers"
      items={Leaf.all}
      selected={@leaf}
      on.select={@leaf = value}
    >
      view label(shown) { {shown.title} }
    </tabs.Tabs>
    <tabs.Panel id="notebook" class="leaf">
      match @leaf {
        :letter => <Letter ball={session.scene.ball}/>
        :whos_who => <Entry ball={session.scene.ball} guest={@subject}/>
        :diary => <Diary scenes={session.scenes}/>
      }
    </tabs.Panel>
  </section>
}

view Letter(ball: Ball) {
  <p class="aside">{aunt.salutation(ball.occasion())}</p>
  <Checklist ball={ball}/>
}

view Checklist(ball: Ball) {
  <ul class="checklist">
    for at, commission in session.letter.commissions key at {
      is_met = commission.is_met(ball)
      <li class.met={is_met}>
        <span class="mark" role="img" aria-label={if is_met { "Done" } else { "Not done" }}></span>
        <span>
          {aunt.request(commission, at, session.opening.ball)}
          if commission == :make_friends { <i>" (You have {friends(ball).size}.)"</i> }
        </span>
      </li>
    }
  </ul>
}

view Entry(ball: Ball, guest: Guest) {
  <div class="entry">
    <Portrait look={look_of(guest, ball.occasion())}/>
    <div>
      <h3>{guest.title}</h3>
      <p>{sketch(guest)}</p>
      if ball.occasion() == :masquerade { <p class="costume">"Has come as {costume(guest)}."</p> }
      <p>
        <span class="rank">"{ordinals[Int(guest)]} in precedence."</span>
        " "
        <span class="attachment">{describe(ball.society.attachment(guest))}</span>
      </p>
      <p class="upshot">{standing(ball, guest)}</p>
      <p class="chances">{chances(session.evening_so_far, guest)}</p>
      <p class="aside">"Choose any portrait on the chart to look someone up."</p>
    </div>
  </div>
}

const ordinals: List<Text> = [
  "First", "Second", "Third", "Fourth", "Fifth", "Sixth", "Seventh", "Eighth", "Ninth", "Tenth",
  "Eleventh", "Twelfth", "Thirteenth", "Fourteenth",
]

fn describe(attachment: Attachment) -> Text {
  match attachment {
    :unattached(others) if others.is_empty() => "Unattached."
    :unattached(others) => "Unattached, and talked of with {mention_all(others)}."
    :matched(partner) => "Matched with {partner.mention()}."
    :not_to_be_matched => "Not to be matched."
  }
}

fn mention_all(company: [Guest]) -> Text {
  require not company.is_empty()

  (names, last) = (company.map(guest => guest.mention()), company.size - 1)
  if last == 0 { names[0] } else { "{names[..last].join(", ")} and {names[last]}" }
}

fn standing(ball: Ball, guest: Guest) -> Text {
  relation = if friends(ball).has(guest) {
    "A friend"
  } else if ball.society.acquaintances.has(guest) {
    "An acquaintance"
  } else {
    "A stranger"
  }

  opinion = opinion_held(ball, guest) else return "{relation}, who has no opinion of you yet."
  "{relation}, who thinks you {opinion.words}."
}

fn chances(evening: Evening, guest: Guest) -> Text {
  found = evening.chances_to_find(guest)
  if found.is_empty() { return "Will not be placed to find anything again tonight." }
  "Placed to find things {found.map(((dance, room)) => "{room.place} during the {dance.title}").join("; ")}."
}

view Diary(scenes: [Scene]) {
  <ol class="diary" tabindex="0" aria-label="The evening so far" follow={scenes.size}>
    for at, scene in scenes key at {
      passage = tell(scenes[..at + 1])
      <li class.new-dance={scene.event is :began(_)}>
        <b>"{passage.heading}. "</b>
        "{passage.text} "
        <i class="tone-{passage.tone.name}">{passage.upshot}</i>
      </li>
    }
  </ol>
}
