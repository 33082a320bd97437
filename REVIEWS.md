# Reviews

## 2027-01-09, of e425f3e

One small bug was found, and none in the rules, the scores or the changing of a move.

### What was tried

- 60 random seasons were played by pressing the page's buttons in Chromium: 1,916 moves, changes,
  looks and undos, 47 of which left a thwarted drop. After each, the diary's headings, the chart's
  ties, who may address you, the † marks and the paper's friends agreed with a separate model of the
  rules. Your aunt's moves, entered as changes from the last paper, then scored 6 of 6 every time.
- Letters for 67,120 random openings. None panicked, and sitting out met at most 2 of the 6.
- Double clicks at four widths, a look on a phone and in dark mode, a second tab, full storage, a
  save cut short, one with a huge count of scenes, and one with a confidant who isn't on offer.

### Bugs

**1. While a changed evening is told, the who's who says that a guest will find nothing more, and
then they do.**

- Input: book in the Card Room, sit out, book in the Orangery, fan in the Card Room, fan in the Tea
  Room, handkerchief on the Terrace, and sit out twice. At the paper, press the Gavotte, and drop the
  handkerchief in the Orangery. At that first scene, choose Miss Wren on the chart. Then press "Go
  on" as far as the Interval.
- Right answer: her entry is true of the story that's showing, which is at 8.30. README.md says that
  it tells when a guest will be placed to find things, and she's still to be placed in the
  Cotillion, the Interval and the Waltz, as the same entry said just before the drop. It may leave
  out the dances that you've moved in, but it mustn't deny them.
- What it did: her entry, like all fourteen, says "Will not be placed to find anything again
  tonight." It still says so beside the Interval's scene, "Miss Wren finds your fan". Mrs Vapour, the
  Duchess and Mr Lamb go on to find things too. No move or score is affected.

### For the owner to decide

- **Should the Masquerade's letter be saved?** README.md says that a change to the programme would
  alter it in a saved game, and that a test warns of this. The test can miss it. In a scratch copy,
  the Card Room's two guests were swapped in the Masquerade's Gavotte and Cotillion. After the good
  Assembly, Mrs Vapour's letter and Mr Lamb's each changed in at least five commissions, but Miss
  Flint's didn't, so rules/letters.tests passed. A player would come back to different commissions,
  and not be told.
- **Should a save in another tab close an open question?** At the Assembly's paper, press "Start
  again" and leave the question open. In a second tab, confide in Miss Flint and make two moves. The
  first tab still asks "Start the evening again?", and a yes clears both balls for good. Asked
  afresh at the Masquerade, it would have kept the Assembly.
