// The next morning's account of the ball.
import ../art/heads { Portrait }
import ../art/looks { look_of }
import ../rules/ball { Ball }
import ../rules/opinions { friends, opinion_held }
import ../session
import ../story/epilogue { notice_of_match }
import ../story/telling { couple }
import ./invitation { Invitation }
import ./reply { Reply }
import ./toolbar { ask_for_new_season }

pub view Newspaper(ball: Ball) {
  live drops = session.scenes.count(scene => scene.event is :found(_, _))

  <article class="newspaper paper" tabindex="-1" autofocus>
    <header>
      <h2>"The Much Ailing Intelligencer"</h2>
      <p class="lead">
        "A young lady, a stranger to the town, had {@drops.with_noun("accident", "accidents")} "
        "at last night’s Assembly, and obtained "
        "{ball.society.acquaintances.size.with_noun("introduction", "introductions")}."
      </p>
    </header>
    <div class="reports">
      <div><Matches ball={ball}/><Quarrels ball={ball}/><LostProperty ball={ball}/></div>
      <Friends ball={ball}/>
    </div>
    <footer>
      <Reply ball={ball}/>
      match ball.occasion() {
        :assembly => <Invitation/>
        :masquerade => <button class="primary" on.click={await ask_for_new_season()}>
          "A new season"
        </button>
      }
    </footer>
  </article>
}

view Matches(ball: Ball) {
  live matches = ball.society.pairs(:matched)

  <section class="matches">
    <h3>"Matches"</h3>
    if @matches.is_empty() {
      <p>"None. The mothers of the town are to hold an inquiry."</p>
    }
    for i, (a, b) in @matches key i {
      <div class="notice">
        <div class="couple">
          <Portrait look={look_of(a, ball.occasion())}/>
          <Portrait look={look_of(b, ball.occasion())}/>
        </div>
        <p><b>{couple(a, b)}</b> ". {notice_of_match(a, b) else panic("a match has no notice")}"</p>
      </div>
    }
  </section>
}

view Quarrels(ball: Ball) {
  live pairs = ball.society.pairs(:quarrelled).map(((a, b)) => "{couple(a, b)}.")

  if not @pairs.is_empty() {
    <section class="quarrels"><h3>"Not speaking"</h3><p>{@pairs.join(" ")}</p></section>
  }
}

view LostProperty(ball: Ball) {
  if ball.errands.size > 0 {
    <section class="lost">
      <h3>"Found"</h3>
      for item, errand in ball.errands {
        <p>
          "A {item.name}, by {errand.holder.mention()}, who knows whose it is but cannot say so."
        </p>
      }
    </section>
  }
}

view Friends(ball: Ball) {
  <section class="friends">
    <h3>"Her new friends"</h3>
    if friends(ball).is_empty() { <p>"This space is available to advertisers."</p> }
    for friend in friends(ball) {
      opinion = opinion_held(ball, friend) else continue
      <div class="notice">
        <Portrait look={look_of(friend, ball.occasion())}/>
        <p><b>{friend.title}</b> " thinks her {opinion.words}."</p>
      </div>
    }
  </section>
}
