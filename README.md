# I Believe You Dropped This

This is a comedy of manners, played on one web page. You've come to a ball at Much Ailing with a
handkerchief, a fan, a book and no acquaintances. You may address nobody, so you drop things, and
they come back from hand to hand. On the way, the handkerchief makes matches, the fan starts
quarrels and the book mends them.

Your aunt has six commissions for you, and the game is to meet them all in eight dances. The morning
paper reports what you really did. That first ball is the Assembly. Its paper invites you to a
Masquerade a week later, which starts from what you did and has six new commissions. The two balls
make a season. There's no chance in it, so the same choices always make the same season.

## How to run it

The game is written in Stet, whose pages are experimental. It has only been tried in Chromium.

    stet run --watch       # serves the page, and prints its address
    stet test              # some of the page's tests need Chromium
    stet test --scripts    # takes longer, and needs Python 3.10 or later
    stet prove
    stet run slow/never_a_dead_evening.stet    # takes minutes. Run it if you change the programme

## How to play

In each dance, you choose a belonging and a room and let it fall, or else you sit the dance out.
Here are two moves to begin with.

1. Press **Skip ahead** to reach the Minuet. Choose the **Handkerchief**, and then the
   **Pump Room**. The page forecasts "Mrs Vapour → Dr Bolus → Mr Usher → you".
2. Press **Let it fall**, and then **Go on** after each scene. You read that "Mrs Vapour and Dr
   Bolus are a match", and then that "You are introduced to Mrs Vapour."
3. In the Gavotte, choose the **Book** and the **Tea Room**, let it fall, and press **Go on**. Mrs
   Broadside makes it up with the Admiral, and "Get the Broadsides speaking again." is ticked in
   your aunt's letter.

The chart shows who knows whom. Choose a portrait there to learn a guest's tastes, and when they'll
be placed to find things. **Rules** gives the by-laws and the whole order of precedence. **Undo**
takes back your latest move, and you can change any other by pressing its dance on the dance card.

## The rules, and which of them are proved

Each rule is listed as proved or as only tested, and holds at both balls unless it names one. A
proved rule holds in every scene, whatever moves you make. The proofs take the programme and the
guests' tastes as they're written, and say nothing of the prose, the drawing or the saving. That the
move, the dance or the confidant that you press is the one that's recorded is only tested. The tests
try chosen cases, generated seasons and a few sizes of screen.

No rule is left to a check at run time. The newspaper would panic at a match that has no notice, and
the house at a guest who is in no room, so a test tries every case of each.

### Dropping things, and getting them back

These are **proved**:

- Until midnight you may sit out, or drop anything that you have. Just that item falls, and the
  guest whom the programme lists first in that room finds it. Each move takes one dance, and the
  evening is over after the last.
- An item passes only between people who have been introduced and are on speaking terms, along a
  shortest chain to someone who may address you. Of two equally short ways, the higher rank is
  taken. It comes home only when its holder hands it to you, and only an acquaintance does so, or at
  the Assembly Mr Usher, who is the Master of Ceremonies.
- Each return introduces you to the finder, and to nobody else. You begin the Assembly with no
  acquaintances. During a ball you gain them in no other way, and never lose one.
- An item with no way back stays with its holder. No dance ends, and you're never asked to move,
  while anyone is holding an item that has one. An item that has been waiting doesn't move while one
  that was dropped earlier has a way back.
- Working out an evening or a forecast always ends, and never panics.

These are **only tested**:

- The item that you've just dropped goes first, and has a scene if it's stranded. Each item goes all
  the way home before the next starts. This is compared with a plain model of the by-laws.
- The chain that's forecast before a drop is the one that's taken.
- At the Assembly you always have something left to drop, and only its last move can end with all
  three items out. test/never_empty_handed.stet tries every evening that could differ.

### Friends, quarrels and matches

A guest is *unattached* if they're single and not in a match. These are **proved**:

- Every carrier judges you by the last thing of yours that came into their hands. Your friends are
  exactly the acquaintances who think well of you.
- Two guests have been introduced exactly when they're old acquaintances, or a dance's news has
  introduced them by then. Nothing that you do changes that.
- The fan's finder quarrels with the guest who takes it next, if there is one. At any other pass,
  two unattached guests are talked of, and if they already were, or it's the handkerchief, they're a
  match. The book's finder makes up all of their quarrels.
- Only the unattached are talked of or matched, and nobody is in two matches at once.
- A match, whether a pass or the news makes it, ends every other rumour about either partner. It
  leaves those pairs on speaking terms, and changes nothing else between guests. A quarrel changes
  only its own pair, so breaking a match brings no talk back.
- How two guests stand changes only in those ways or by the news, and only in a scene that's about
  them both, or that matches one of them and so ends their talk.

It's **only tested** that the Assembly opens with two quarrels and two rumours, that every carrier
has a scene, and that the words report each step truly. A match's scene names each pair whose talk
has ended, and no others, which is only tested too.

### The Masquerade

You're masked, and a stranger again to all but one confidant. These are **proved**:

- The confidants on offer are exactly your friends at the Assembly's midnight and Mr Usher. You
  begin with just your confidant for an acquaintance, and Mr Usher may address you only if he's one.
- Between the balls, no pair's terms change, no opinion changes, and no item changes hands.
- An item that's still out counts as dropped before any at the Masquerade, and its return introduces
  you to whoever found it at the Assembly.
- The Assembly's moves stay as they were when you confide, move, undo or leave the Masquerade.

These are **only tested**:

- The Minuet has the Assembly's places and no news. The other dances have their own of both.
- The news can break a match, and makes four introductions. So even if you arrive with nothing to
  drop, something comes home in time to be dropped, as slow/never_a_dead_evening.stet shows.

### Your aunt's letters, and the papers

These are **proved**:

- Every letter can be met in full, whatever you did and whomever you chose. It has six different
  commissions and eight moves. Played from that ball's opening, each move is allowed, and all six
  are met at midnight. Writing it always ends, and never panics.
- The last paper is given exactly the matches that lasted through every scene, the others that stand
  at midnight, and those from the Assembly that don't. So one that's broken and remade counts as
  new.

These are **only tested**:

- Each commission is judged as its words say, and is worded to suit how the ball opens.
- The Masquerade's letter follows from the Assembly and the confidant alone, and is about six
  different people, pairs or things. Your aunt prefers to ask for what isn't so already and wouldn't
  happen by itself, and for things that are still out.
- Fewer than 1 in 100 Masquerades meet all six by luck, whether they're played at random or sat out.
  Of the 3,000 random seasons in test/hard_letters.stet, random moves meet 1, a random drop in every
  dance meets 2, and sitting out meets none.
- Both papers report the evening truly. Your aunt names each commission that you missed, and gives
  her moves if you ask. The last paper tells new matches from those that lasted, names those that
  are off, and shows both scores.

### Changing a move

A drop is *thwarted* if its item is still out, after a change to another move. These are **proved**:

- An earlier dance is worked out from the same opening and just the moves before it, and is waiting
  for your move. Opening it, and leaving it by "Leave it as it was", never touch the save.
- A change replaces that dance's move and no other. It's refused if you haven't yet moved in that
  dance, or if it drops something that you hadn't got then.
- The changed evening is exactly the one that its moves make from the start, with a thwarted drop
  sat out. Each move takes one dance, so none slips into another's. The scenes before the new move
  stay as they were, and the story resumes just after them.
- The evening so far, which the page is given to draw, is made by your moves up to the one whose
  scene is showing, and by no later one.
- The ball opens just as it did, with the same letter. At the Masquerade, the Assembly's moves and
  your confidant stay as they were.

These are **only tested**:

- At any time, you can press any dance of the present ball in which you've moved. The page shows it
  as it stood when you chose, and says what you did. This works by keyboard alone, and on a phone.
- Looking changes nothing, and other tabs don't see it. "Leave it as it was" or Undo puts you back,
  even with a move half made. A reload, or a save in another tab, ends the look too.
- The card marks just the thwarted drops, with a †. Each is remembered, and is made after all if
  another change brings its item home in time, so changing a move back always restores the evening.
- While a changed evening is told, each guest's entry says just what it would say at that scene, had
  you made those moves from the start.

### Undo, starting again and saving

It's **proved** that "Start again" and "A new season" clear a ball only after you've said yes to a
question. These are **only tested**:

- Undo takes back the latest dance's move, even after a change to an earlier one. Before your first
  move at the Masquerade, it takes back the confidant. No single press loses more than that.
- "Start again" clears the ball that you're at, so from the Masquerade it goes back to the
  Assembly's paper. "A new season", in the last paper, clears both.
- "Stay" leaves you where you were, and a yes clears only the game that you were asked about. Any
  save in another tab closes an open question, as "Stay" would.
- The whole season is kept in the browser, and shared between its tabs. In a tab that has missed
  another's save, a press or a yes that would change the game only brings the tab up to date.
- A save holds your moves, your confidant and your place in the story. One that has no Masquerade
  opens as an Assembly. Its moves are always played by today's rules. Your place is a count of
  scenes, so if the moves now make more of them, it opens that many earlier.

The Masquerade's letter is worked out again and not saved, so a change to the programme or the rules
could alter it in a saved game. rules/saved_games.tests fails at any change to who finds things, or
to the news, in any dance of either ball. It only samples the by-laws, the guests' ranks, tastes and
old ties, how your aunt writes and judges, and Stet's random numbers. It fails if a change to those
alters the scenes, the letters or the scores of 200 fixed seasons, and would miss one that alters
only other seasons. It doesn't cover the prose, or where the other guests are drawn.

### What the page shows

It's **proved** that the page is given the right answers for who is unattached, matched or talked
of. These are **only tested**:

- The house, the chart and the notebook are true of the scene that's showing. The finder is drawn
  nearest to you, and the chart marks exactly the unattached. A guest's entry gives their rank,
  their partner or their rumours, and just the chances to find things that you had moves left for at
  that scene.
- Everyone is masked at the Masquerade, and nobody at the Assembly.
- However a ball begins, in this tab or another, the page opens it at the top. The page also goes to
  its top whenever a tab moves to the other ball.
- The card frames just the dances that can be pressed, and picks out the present one, or the one
  that you're reconsidering. It does so in high contrast too, where that dance and the chosen
  belonging take your theme's highlight, and their words have a contrast of at least 4.5. A page
  test can't force colours, so test/high_contrast.py reads the pixels in two emulated themes.
- No two ties on the chart cross. The mark of the unattached covers no name, seal or belonging. The
  by-laws start beside their numerals, and the Rules don't scroll sideways.

## The code

| In site/src | What's there |
|-|-|
| rules/ | The game, as plain values and their claims. Read society, chain, ball, turn, evening and then progress |
| rules/letters.stet | How your aunt writes for the Masquerade: she rehearses it, and asks for what came of that |
| rules/etiquette.stet, rules/assurances.stet | Claims alone: what one scene may change, and what can never go wrong in an evening |
| story/ | The prose, and the choice of words for each scene and each ball |
| art/ | The silhouettes, the masks, the rooms and the belongings, in SVG |
| views/ | The parts of the page, each with its own styles |
| session.stet | The page's state. It keeps the save, and works out the rest |
| page_tests/ | The tests that open the page, in a file for each subject. app.tests has those about the whole page |

Other tests stand beside the file that they test. rules/seasons.tests has the seasons that tests
share, and page_tests/steps.tests has their ways of pressing and reading the page.

Of Stet's own parts, the page uses the look, icons, dialog and tabs. It leaves out extra/undo, since
the saved moves are already a history that outlasts a reload, and extra/zoomable, since the house
and the chart are controls that need to be seen whole. It has no tooltips, since a guest's entry has
to stay in view while you plan, and on a touch screen too.
