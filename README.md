# I Believe You Dropped This

A comedy of manners, played on one web page. You've come to a ball at Much Ailing with a
handkerchief, a fan, a book and no acquaintances. You may address nobody, so you drop things.

In each of eight dances, choose a belonging and a room, and let it fall. The nearest guest finds it,
and it comes back from hand to hand, with a scene for each carrier. On the way, the handkerchief
makes matches, the fan starts quarrels and the book mends them. Your aunt has six commissions for
you, which can all be done in one evening, and the morning paper reports what you really did.
The chart marks the guests who are unattached. Choose a portrait there to learn a guest's tastes,
their rank, whom they're matched or talked of with, and when they'll be placed to find things. The
Rules give the whole order of precedence. To change one move, press its dance on the dance card.

That's the Assembly. Its paper invites you to a Masquerade a week later, which starts from what you
did, and for which your aunt writes six new commissions. The two balls make a season.

    stet run --watch    # serves the page, and prints its address
    stet test           # some page tests need Chromium. --scripts takes longer, and needs Python
    stet prove
    stet run slow/never_a_dead_evening.stet    # takes minutes. Run it if you change the programme

It's written in Stet, whose pages are experimental. It has only been tried in Chromium.

## The rules

These hold at both balls.

However a ball begins, in this tab or another, the page opens it at the top. "Stay" leaves you where
you were.

When several items have a way back, the one that you've just dropped goes first, and the rest follow
in the order of dropping. Each goes all the way home before the next starts.

A guest is unattached if they're single and not in a match, and two guests are talked of only while
both are unattached. So a match, by a pass or by the news, ends every other rumour about either
partner. Those pairs are left on speaking terms, and the match's scene names each of them. Breaking
the match doesn't bring the talk back.

### The Masquerade

- You're masked, and so a stranger again. You tell your costume to one confidant, who is a friend at
  midnight or Mr Usher, and who is your only acquaintance as it opens. Mr Usher may address you only
  as an acquaintance.
- Every pair of guests stands as at midnight, and opinions last until a guest next holds something.
- An item that's still out stays with its holder until a way opens, and counts as dropped before any
  at the Masquerade. Its return introduces you to whoever found it at the Assembly.
- The Minuet has the Assembly's places and no news. The other dances have their own of both. The
  news can break a match, and makes four introductions, so even if you arrive with nothing to drop,
  something comes home in time to be dropped.
- Your aunt's letter follows from the Assembly and the confidant alone. Its six commissions are all
  different, and her eight moves meet them all. Over random seasons, fewer than 1 in 100 Masquerades
  meet all six, whether they're played at random or sat out. She prefers to ask for what isn't so
  already and wouldn't happen by itself, and for things that are still out.
- Its paper tells new matches from those that lasted, names those that are off, and shows both
  scores. A match that was broken off and made again that night didn't last, so it's with the new.
- In both papers, your aunt names each commission that you missed, and gives her moves if you ask.
- Undo before its first move takes back the confidant. "Start again" asks, and goes back to the
  Assembly's paper. "A new season", in the last paper, asks and clears both balls.

### Changing a move

- Any dance of the present ball in which you've moved can be pressed on the dance card, at any time.
  The page then shows it as it stood when you chose, and says what you did.
- Looking changes nothing. It isn't saved, and other tabs don't see it. "Leave it as it was" or Undo
  puts you back, even with a move half made. A reload, or a save in another tab, ends it too.
- A move made there replaces just that one. The story resumes at its first scene, and the later
  moves are played again, each in its own dance. Undo then takes back the latest dance's move.
- A later drop is *thwarted* if its item is now still out. You sit that dance out, and the card marks
  it. The drop is remembered, and is made after all if another change brings the item home in time,
  so changing a move back always restores the evening. The ticket left this case open.
- A changed evening is exactly the one that its moves make from the start. While it's told, each
  guest's entry says just what it would say at that scene, had you made those moves from the start.
- The card frames just the dances that can be pressed, and picks out the present one, or the one
  that you're reconsidering. It does so in high contrast too, where that dance and the chosen
  belonging take your theme's highlight.
- At the Masquerade, a change leaves the Assembly, your confidant and your aunt's letter alone.

### Saving

The whole season is saved, and a save from before there was a Masquerade opens as an Assembly. A
saved evening is its moves, so one that was saved under an earlier rule is played by today's. Your
place in it is a count of scenes, so if it now has more of them, it opens that many earlier. The
Masquerade's letter isn't saved but worked out again, so a change to the programme or the rules
could change it in a saved game. rules/saved_games.tests warns of that, as far as this:

- It fails at **any** change to who finds things, or to the news, in any dance of either ball.
- The rest is only sampled: the by-laws, the guests' ranks, tastes and old ties, how your aunt
  writes and judges, and Stet's random numbers. It fails if a change to these alters the scenes, the
  letters or the scores of 200 fixed seasons, and would miss one that alters only other seasons.
- It doesn't cover the prose. Nor does it cover where the other guests stand, which is only drawn.

A yes clears only the game that you were asked about. Any save in another tab closes an open
question, as "Stay" would. In a tab that has missed that save, a yes only brings the tab up to date.

## What's proved, and what's tested

These are **proved**, of every scene of either ball, whatever moves you make:

- An item passes only between people who have been introduced and are on speaking terms, and each
  pass is along a shortest chain to someone who may address you. Of two equally short ways, the
  higher rank is taken.
- Two guests have been introduced exactly when they're old acquaintances, or a dance's news has
  introduced them by then. Nothing that you do changes that.
- An item comes home only when its holder hands it to you, and only an acquaintance does so, or at
  the Assembly the Master of Ceremonies.
- Each return introduces you to the finder, and to nobody else. You begin the Assembly with no
  acquaintances and the Masquerade with just your confidant. During a ball you gain them in no other
  way, and never lose one.
- An item with no way back stays with its holder. No dance ends, and you're never asked to move,
  while anyone is holding an item that has one.
- An item that has been waiting doesn't move while one that was dropped earlier has a way back.
  One that's left from the Assembly counts as dropped before any at the Masquerade.
- Until midnight you may sit out, or drop anything that you have. Just that item falls, and the
  guest whom the programme lists first in that room finds it. Each move takes one dance, and the
  evening is over after the last.
- Every carrier judges you by the last thing of yours that came into their hands. Your friends are
  exactly the acquaintances who think well of you.
- How two guests stand changes only in a scene that's about them both, or in one that matches one of
  them and so ends their talk. That the scene's words say so is only tested.
- Nobody is in two matches at once, and only those who were unattached are matched.
- Two guests are talked of only while both are unattached. A match ends every other rumour about
  either partner, leaves those pairs on speaking terms, and changes nothing else between guests. A
  quarrel changes only its own pair, so breaking a match brings no talk back.
- The fan's finder quarrels with the guest who takes it next, if there is one. At any other pass,
  two unattached guests are talked of, and if they already were, or it's the handkerchief, they're a
  match. The book's finder makes up all of their quarrels. Only these and the news change how guests
  stand.
- Working out an evening or a forecast always ends, and never panics.

These are **proved** of the season:

- The confidants on offer are exactly your friends at the Assembly's midnight and Mr Usher.
- Between the balls, no pair's terms change, no opinion changes, and no item changes hands.
- Every letter can be met in full, whatever you did and whomever you chose. It has six different
  commissions and eight moves. Played from that opening, each move is allowed, and all six are met
  at midnight. Writing it always ends, and never panics. That each commission is judged as its words
  say is only tested.
- The last paper is given exactly the matches that lasted through every scene, the others that stand
  at midnight, and those from the Assembly that don't.
- Choosing a confidant, moving or undoing at the Masquerade, and leaving it all keep the Assembly's
  moves as they were.

These are **proved** of changing a move:

- An earlier dance is worked out from the same opening and just the moves before it, and is waiting
  for your move.
- A change replaces that dance's move and no other. It's refused if you haven't yet moved in that
  dance, or if it drops something that you hadn't got then.
- The changed evening is exactly the one that its moves make from the start, with a thwarted drop sat
  out. Each move takes one dance, so none slips into another's.
- The scenes before the new move stay as they were, and the story resumes just after them.
- The evening so far, which the page is given to draw, is made by your moves up to the one whose
  scene is showing, and by no later one. That a guest's entry follows it is only tested.
- The ball opens just as it did, with the same letter. At the Masquerade, the Assembly's moves and
  your confidant stay as they were.

Two things are **proved** of the page itself:

- "Start again" and "A new season" clear a ball only after you've said yes to a question. Which ball
  they clear, and that it's the game you were asked about, is only tested.
- Opening an earlier dance, and leaving it by "Leave it as it was", never touch the save. Leaving it
  by Undo is only tested.

The other proofs are about the evening that a list of moves makes. They don't show that the move,
the dance or the confidant that you press is the one that's recorded. They take the programme
and the guests' tastes as they're written, and say nothing of the prose, the drawing or the saving.

These are **only tested**:

- The item that you've just dropped goes first, and has a scene if it's stranded. This is compared
  with a plain model of the by-laws, on generated seasons.
- The chain that's forecast before a drop is the one that's taken. Every carrier has a scene, and
  the words report each step truly, naming each pair whose talk has ended and no others. These are
  tried on generated seasons too. The Masquerade's news is tried for each way that its pair can
  stand.
- At the Assembly you always have something left to drop. Only its last move can end with all three
  items out, as test/never_empty_handed.stet shows by trying every evening that could differ. If it
  does, the Masquerade's news frees one, as slow/never_a_dead_evening.stet shows in the same way.
- The Assembly opens with two quarrels and two rumours. Your aunt's commissions are judged rightly,
  are worded to suit the opening, and at the Masquerade are about six different people, pairs or
  things.
- Her letters aren't met by luck. In test/hard_letters.stet, which plays 3,000 random seasons,
  random moves meet 1, a random drop in every dance meets 2, and sitting out meets none.
- Everyone is masked at the Masquerade, and nobody at the Assembly. No two ties on the chart cross.
- The finder is drawn nearest to you. The house, the chart, the notebook and the newspaper show what
  happened. A guest's entry lists just the chances that you had moves left for at the scene that's
  showing. In a retelling at either ball, its words are compared with those of a game that was
  played to the same scene from the start, on generated seasons.
- As of the scene that's showing, the chart marks exactly the unattached, and an entry gives the
  guest's rank, and their partner or their rumours. The answers that the page is given for who is
  unattached, matched or talked of are proved, and the showing of them is tested.
- The mark of the unattached doesn't cover a name, a seal or a belonging, in five dances at three
  widths. The by-laws start beside their numerals and the Rules don't scroll sideways, at nine.
- The moves and the confidant that you press are the ones that are played. The season is kept in the
  browser and shared between its tabs. Undo takes back a move or the confidant, and no single press
  loses more than that.
- An earlier dance is shown as it stood, with what you did then. Each way out of it, Undo included,
  leaves the save and your place alone. The card marks just the thwarted drops. A move can be
  changed by keyboard alone, and at 390 pixels wide.
- In forced colours, light and dark, the card frames and picks out the right dances, and the words
  of whatever is chosen have a contrast of at least 4.5. test/high_contrast.py reads this from the
  pixels, in Chromium's two emulated themes. It's in Python, since a page test can't force colours.
- A ball opens at the top of the page, for each way that it can begin, on four small screens.
- In a tab that has missed another's changes, a press that would change the evening only brings the
  tab up to date. So does a yes, and a save that the tab hears closes the question. Each of the
  three questions is tried with five other games.

No rule above is left to a check at run time. The newspaper would panic at a match that has no
notice, and the house at a guest who is in no room, and a test tries every case of each.

There's no chance in it, so the same moves and confidant always make the same season. In Chromium,
on one desktop, the Masquerade opened with its letter about 50 ms after the press.

## The code

| In site/src | What's there |
|-|-|
| rules/ | The game, as plain values and their claims. Read society, chain, ball and then evening |
| rules/letters.stet | How your aunt writes for the Masquerade: she rehearses it, and asks for what came of that |
| rules/etiquette.stet, rules/assurances.stet | Claims alone: what one scene may change, and what can never go wrong in an evening |
| story/ | The prose, and the choice of words for each scene |
| art/ | The silhouettes, the masks, the rooms and the belongings, in SVG |
| views/ | The parts of the page, each with its own styles |
| session.stet | The page's state. It saves the moves, the confidant and your place in the story, and works out the rest |

Of Stet's own parts, the page uses the look, icons, dialog and tabs. It leaves out these:

- extra/undo, since the saved list of moves is already a history, and one that outlasts a reload.
- extra/zoomable, since the house and the chart are controls that need to be seen whole.
- tooltips, since a guest's entry has to stay in view while you plan, and on a touch screen too.
