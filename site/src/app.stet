import widgets/dialog
import ./session
import ./story/titles
import ./views/chart { Chart }
import ./views/choice { Choice }
import ./views/dance_card { DanceCard }
import ./views/house { House }
import ./views/narration { Narration }
import ./views/newspaper { Newspaper }
import ./views/notebook { Notebook }
import ./views/reminder { Reminder }
import ./views/toolbar { Toolbar }

// Undo can't bring an evening back, so nothing erases one without asking.
claim before session.clear_season() { dialog.confirm returned true }
claim before session.leave_masquerade() { dialog.confirm returned true }

// A save in another tab stops this action, so no question is asked anywhere else.
claim never uses dialog.confirm except [toolbar.ask_to_clear]

view Page() {
  var opening_shown = session.opening.ball
  live is_first_scene = session.scene.event == :arrived

  // On a phone, the foot of the page is a long way below the story. A ball may begin in any tab,
  // and one that was frozen may have missed its first scene.
  task open_each_ball_at_the_top {
    restart on session.opening.ball, @is_first_scene

    if @is_first_scene or session.opening.ball != @opening_shown { Window.scroll_to("top") }
    @opening_shown = session.opening.ball
  }

  <div id="top" class="page light {session.occasion.name}">
    <header class="masthead">
      <hgroup>
        <h1>"I Believe You Dropped This"</h1>
        <p>{titles.subtitle(session.occasion)}</p>
      </hgroup>
      <Toolbar/>
      <DanceCard/>
    </header>
    <main>
      <div class="column">
        if session.reconsidered is some(dance) { <Reminder key={dance} dance={dance}/> }
        if session.phase != :over { <House ball={session.scene.ball}/> }
        match session.phase {
          :reading => <Narration/>
          :choosing => <Choice/>
          :over => <Newspaper key={session.occasion} ball={session.scene.ball}/>
        }
      </div>
      <div class="column" class.to-hand={session.phase == :over}>
        <Chart ball={session.scene.ball}/>
        <Notebook/>
      </div>
    </main>
  </div>
}
