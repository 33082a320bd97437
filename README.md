# I Believe You Dropped This

A comedy of manners, played on one web page. You've come to a ball at Much Ailing with a
handkerchief, a fan, a book and no acquaintances. You may address nobody, so you drop things.

In each of eight dances, choose a belonging and a room, and let it fall. The nearest guest finds it,
and it comes back from hand to hand, with a scene for each carrier. On the way, the handkerchief
makes matches, the fan starts quarrels and the book mends them. Your aunt has six commissions for
you, which can all be done in one evening, and the morning paper reports what you really did.
Choose a portrait on the chart to learn a guest's tastes, and when they'll be placed to find things.

    stet run --watch    # serves the page, and prints its address
    stet test           # some of the page tests need Chromium
    stet prove

It's written in Stet, whose pages are experimental. It has only been tried in Chromium.

## The rules

These are **proved**, for any set of ties among the guests:

- An item passes only between people who have been introduced and are on speaking terms, and each
  pass is along a shortest chain to someone who may address you.
- Only the Master of Ceremonies or an acquaintance hands a thing back to you.
- Each return introduces you to the finder, and to nobody else. You begin with no acquaintances, and
  gain them in no other way.
- An item with no way back stays with its holder. When a move has played out, nobody is holding an
  item that has one.
- Nobody is in two matches at once, and only single guests are matched.

The proofs are about calls that return, and about the rules and not the drawing. These are **only
tested**:

- The search for a chain, and every journey, comes to an end.
- The guest nearest to you is the finder. Of two equally short ways, the higher rank is taken.
- The item that you've just dropped goes first. Items that are freed together go back one at a time,
  in the order that they were dropped.
- The chain that's forecast before a drop is the one that's taken, and the scenes report each step
  truly. Both are tried on generated evenings.
- Every carrier has a scene, and judges you by the last thing of yours that they held. A friend is
  an acquaintance who thinks well of you.
- Two unattached people who pass an item are talked of. If they already were, or it's the
  handkerchief, they're a match.
- The fan's finder quarrels with whoever takes it next, which ends any match between them. The
  book's finder makes up all of their quarrels.
- The house, the chart, the notebook and the newspaper show what happened.
- The evening is kept in the browser and shared between its tabs, and Undo takes back a move.

There's no chance in it, so the same moves always make the same evening.

## The code

| In site/src | What's there |
|-|-|
| rules/ | The game, as plain values and their claims. Read society, chain, ball and then evening |
| story/ | The prose, and the choice of words for each scene |
| art/ | The silhouettes, the rooms and the belongings, in SVG |
| views/ | The parts of the page, each with its own styles |
| session.stet | The page's state. It saves the moves and your place in the story, and works out the rest |

Of Stet's own parts, the page uses the look, icons, dialog and tabs. It leaves out these:

- extra/undo, since the saved list of moves is already a history, and one that outlasts a reload.
- extra/zoomable, since the house and the chart are controls that need to be seen whole.
- tooltips, since a guest's entry has to stay in view while you plan, and on a touch screen too.
