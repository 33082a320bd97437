// The next morning's account of the ball.
import ../art/heads { Portrait }
import ../art/looks { look_of }
import ../rules/ball { Ball }
import ../rules/guests { Guest }
import ../rules/matches { matches_of }
import ../rules/opinions { friends, opinion_held }
import ../session
import ../story/epilogue { notice_a_week_on, notice_of_match }
import ../story/names { couple }
import ../story/titles
import ./invitation { Invitation }
import ./reply { Reply }
import ./toolbar

pub view Newspaper(ball: Ball) {
  live drops = session.scenes.count(scene => scene.event is :found(_, _))
  live introductions =
    ball.society.acquaintances.size - session.opening.ball.society.acquaintances.size

  <article class="newspaper paper" tabindex="-1" autofocus>
    <header>
      <h2>"The Much Ailing Intelligencer"</h2>
      if titles.special_edition(ball.occasion()) is some(edition) { <h3>{edition}</h3> }
      <p class="lead">
        "{titles.heroine(ball.occasion())} had {@drops.with_noun("accident", "accidents")} "
        "at last night’s {ball.occasion().title}, and obtained "
        "{@introductions.with_noun("introduction", "introductions")}."
      </p>
    </header>
    <div class="reports">
      <div><Matches ball={ball}/><Quarrels ball={ball}/><LostProperty ball={ball}/></div>
      <Friends ball={ball}/>
    </div>
    <footer>
      <Reply ball={ball}/>
      match ball.occasion() {
        :assembly => <Invitation/>
        :masquerade => <button class="primary" on.click={toolbar.ask_to_clear(:season)}>
          "A new season"
        </button>
      }
    </footer>
  </article>
}

view Matches(ball: Ball) {
  live matches = matches_of(session.evening_so_far)

  <section class="matches">
    <h3>{titles.matches_heading(ball.occasion())}</h3>
    if @matches.made.is_empty() {
      <p>"None. The mothers of the town are to hold an inquiry."</p>
    }
    for i, (a, b) in @matches.made key i {
      <Notice a={a} b={b}>
        if session.opening.ball.society.terms(a, b) == :matched {
          "Broken off, and made afresh before midnight. "
        }
        {notice_of_match(a, b) else panic("a match has no notice")}
      </Notice>
    }
  </section>
  if not @matches.lasted.is_empty() {
    <section class="lasted">
      <h3>"Matches that have lasted"</h3>
      for i, (a, b) in @matches.lasted key i {
        <Notice a={a} b={b}>{notice_a_week_on(a, b) else panic("a match has no notice")}</Notice>
      }
    </section>
  }
  if not @matches.off.is_empty() {
    <section class="off">
      <h3>"Matches that are off"</h3>
      <p>
        "{@matches.off.map(((a, b)) => "{couple(a, b)}.").join(" ")} Presents will be returned."
      </p>
    </section>
  }
}

view Notice(a: Guest, b: Guest, children: view()) {
  <div class="notice match">
    <div class="couple">
      <Portrait look={look_of(a, session.occasion)}/>
      <Portrait look={look_of(b, session.occasion)}/>
    </div>
    <p><b>{couple(a, b)}</b> ". " children()</p>
  </div>
}

view Quarrels(ball: Ball) {
  live pairs = ball.society.pairs(:quarrelled).map(((a, b)) => "{couple(a, b)}.")

  if not @pairs.is_empty() {
    <section class="quarrels"><h3>"Not speaking"</h3><p>{@pairs.join(" ")}</p></section>
  }
}

view LostProperty(ball: Ball) {
  if ball.errands.size > 0 {
    <section class="lost">
      <h3>"Found"</h3>
      for item, errand in ball.errands {
        <p>
          "A {item.name}, by {errand.holder.mention()}, who knows whose it is but cannot say so."
        </p>
      }
    </section>
  }
}

view Friends(ball: Ball) {
  <section class="friends">
    <h3>{titles.friends_heading(ball.occasion())}</h3>
    if friends(ball).is_empty() { <p>"This space is available to advertisers."</p> }
    for friend in friends(ball) {
      opinion = opinion_held(ball, friend) else continue
      <div class="notice">
        <Portrait look={look_of(friend, ball.occasion())}/>
        <p><b>{friend.title}</b> " thinks her {opinion.words}."</p>
      </div>
    }
  </section>
}
