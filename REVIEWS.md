# Reviews

## 2027-01-09, of e425f3e

One small bug was found, and none in the rules, the scores or the changing of a move.

### What was tried

- 60 random seasons were played by pressing the page's buttons in Chromium: 1,916 moves, changes,
  looks and undos, 47 of which left a thwarted drop. After each, the diary's headings, the chart's
  ties, who may address you, the † marks and the paper's friends agreed with a separate model of the
  rules. Your aunt's moves, entered as changes from the last paper, then scored 6 of 6 every time.
- Letters for 67,120 random openings. None panicked, and sitting out met at most 2 of the 6.
- Double clicks at four widths, a look on a phone and in dark mode, a second tab, full storage, a
  save cut short, one with a huge count of scenes, and one with a confidant who isn't on offer.

### Bugs

**1. While a changed evening is told, the who's who says that a guest will find nothing more, and
then they do.**

- Input: book in the Card Room, sit out, book in the Orangery, fan in the Card Room, fan in the Tea
  Room, handkerchief on the Terrace, and sit out twice. At the paper, press the Gavotte, and drop the
  handkerchief in the Orangery. At that first scene, choose Miss Wren on the chart. Then press "Go
  on" as far as the Interval.
- Right answer: her entry is true of the story that's showing, which is at 8.30. README.md says that
  it tells when a guest will be placed to find things, and she's still to be placed in the
  Cotillion, the Interval and the Waltz, as the same entry said just before the drop. It may leave
  out the dances that you've moved in, but it mustn't deny them.
- What it did: her entry, like all fourteen, says "Will not be placed to find anything again
  tonight." It still says so beside the Interval's scene, "Miss Wren finds your fan". Mrs Vapour, the
  Duchess and Mr Lamb go on to find things too. No move or score is affected.

### For the owner to decide

- **Should the Masquerade's letter be saved?** README.md says that a change to the programme would
  alter it in a saved game, and that a test warns of this. The test can miss it. In a scratch copy,
  the Card Room's two guests were swapped in the Masquerade's Gavotte and Cotillion. After the good
  Assembly, Mrs Vapour's letter and Mr Lamb's each changed in at least five commissions, but Miss
  Flint's didn't, so rules/letters.tests passed. A player would come back to different commissions,
  and not be told.
- **Should a save in another tab close an open question?** At the Assembly's paper, press "Start
  again" and leave the question open. In a second tab, confide in Miss Flint and make two moves. The
  first tab still asks "Start the evening again?", and a yes clears both balls for good. Asked
  afresh at the Masquerade, it would have kept the Assembly.

## 2027-01-09, a second review, of 92ee6a2

This looked where the first didn't. It found two small bugs in what the page shows, and none in the
rules, the scores or the save. No code has changed since, so the first review's bug and its two
questions are still open.

### What was tried

- In Chromium, after each of 476 random steps through several seasons, the page was compared with the
  same save opened afresh: the story, the paper, the notebook, the house and the chart. They agreed.
- Touch: where the page is scrolled to after each change of screen, from 320 pixels wide and on its
  side, double taps at two phone sizes, and whether a tap can reach the wrong room or portrait.
- Keyboard: Enter held down, Enter twice at each question, and where the focus goes after a look.
- Blocked storage, storage cleared by another tab, and Back to a page that had a look open while
  another tab undid moves. "Start again" during a look, at both balls.
- High-contrast colours, larger text, and a processor slowed six times. The slowest press timed was
  choosing a confidant, at 0.6 s.
- About 91,000 letters, repeats included, after lopsided Assemblies, such as all fans, or stranding
  whatever could be stranded. None panicked. In about 10,000, all three items were out. Sitting out
  met at most 3 commissions.
- README.md says that it's only tested that a commission is judged as its words say. "Hold … to
  their match" and "Keep … from making it up" would be ticked even after a lapse, but none of those
  letters asked for either. slow/never_a_dead_evening.stet, which the gate doesn't run, passes.

### Bugs

**1. On a phone, "A new season" opens at the foot of the page, with its first scene cut off.**

- Input: at 390 by 844, play the good Assembly and confide in Miss Flint. Play handkerchief in the
  Pump Room, fan in the Orangery, handkerchief in the Tea Room, sit out, handkerchief in the
  Ballroom, handkerchief in the Orangery, handkerchief on the Terrace, and fan in the Pump Room. At
  the foot of the last paper, press "A new season", and then "Call the carriage".
- Right answer: the first scene is in view, as it is on a first visit, and as the Masquerade's is
  once you've chosen a confidant. 5522217 mended the same fault there.
- What it did: the page stays scrolled to its very end. The house, the scene's heading and its first
  line are above the screen, so the story starts at "handkerchief, a fan, a novel and no
  acquaintances". After "Go on", the next scene is cut off in the same way. At 360 by 740 more is
  hidden, and after a shorter paper, less. Scrolling up mends it, and nothing is lost.

**2. In high-contrast mode, the dance card frames every dance, and doesn't mark the present one.**

- Input: turn on forced colours, light or dark. This was Chromium's `forced-colors: active`, which
  stands in for a Windows contrast theme. Sit out the Minuet and the Gavotte, and skip ahead.
- Right answer: only those two are framed, and the Cotillion is picked out. The ticket says that it
  should be plain that a dance can be pressed, and the card says "Press a framed dance to change
  your move in it."
- What it did: all eight look exactly alike, each in a frame, and six of them can't be pressed.
  Nothing on that screen says which dance you're choosing for. In the light theme, the chosen
  belonging's name is also white on cream, and can hardly be read.
