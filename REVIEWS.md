# Reviews

## 2027-01-09, at 1ee17b9

Steps are n, s, e and w, and a capital letter is a pull. "The draft" is made from The Narrow Door by My houses and "Copy the open house". Everything was seen in the built page, in Chromium.

### Bugs

**1. A double click on a button that leads to building paints a wall in the draft, and saves it.** That costs the draft its par and its trial.

All of these are at 1280 by 720, with two clicks on one spot, 130 ms apart.

| Input | What the page did |
|-|-|
| Try the draft, and play e e G e e G, for par 2. Start over, play e e G, and open The Missing Library. In My houses, double-click the draft's row, three quarters of the way along. | C6 becomes wall, and the par is cleared. Undo brings the par back, but the trial's game is gone: Try it has 0 pulls and nothing to undo. |
| Try the draft, play e e G e e G, and double-click "Keep building" on the card. Reload. | I10 becomes wall, and the par is cleared. After the reload Undo and Copy link are disabled, so the par and the solution are lost. |
| In The Narrow Door, play e e. In My houses, double-click "Copy it as it stands". | The new draft has a wall on D5, where the house has music room. Nothing is said, and it's still there after a reload. |

The right answer is the draft as it was, or a copy with just the house's squares. The player pressed only a row or a button, and the plan for building wasn't on the screen when the double click began. README.md says that a copy "has that house's title, hint, squares, door and cords".

The square depends on the window. The last two also happen at 1280 by 580 and 1920 by 1080, and all three by a double tap on a phone of 390 by 700. A double click on "Done", under a draft's link, paints G9. One on "Show me" stops the showing before its first move, with "You can't walk to C8 from here."

**2. Undo doesn't bring back a par that was set in another tab, so the par and its solution are lost.**

- Input: make the draft, and leave it open for building. In a second tab, try it, play e e G e e G, and close that tab. In the first, My houses now lists "Draft, par 2". There, paint a wall on B6, and Undo.
- Right answer: par 2. README.md says that a change clears the par and solution, "and undoing that brings the par and solution back".
- What it did: the draft has "no par yet", in the list and after a reload, and the page never said that a par was cleared. If the first tab had set par 4 beforehand (e e G G G e e G), the page says "Undo brings it back", and Undo saves par 4 in place of 2.

### For the owner to decide

README.md allows each of these, but a user could be hurt.

- **One key in an old tab can wipe out a draft's newer work, with no warning.** Leave the draft open for building. In a second tab, paint A5, B5 and A6, and set par 2. The first tab still shows the old plan, even after its row in My houses is chosen. Type one character in its title, and the three walls, the par and the solution are gone. A trial in the same position does get a warning.
- **A slip while building is final after a reload.** Building's Undo isn't saved, and it's the only way back to a par that an edit has cleared. A trial's game is lost at once, even if the edit is undone.
- **Show me takes the place of Redo.** Play e e G e, Undo twice, watch Show me, and Undo. Redo now leads to the showing, and the two steps are gone. The hint's dialog doesn't say so.
- **Copying a showing leaves it.** Play G G G s, watch Show me to its end, copy it as it stands, and go back. The screen has your own game of 3 pulls, and not the showing that was copied, though the ticket says that copying never changes the game that it's from.

### What else was tried, with no bug found

- 4,400 random steps, pulls, Undos, Redos, reloads and copies in all nine houses, with both plans and the count compared after each with a model written for this review. Of 80 copies, 42 were made and 38 refused, just as the model said.
- A house of 30 pieces and 24 cords, with a solution of 500 pushes and pulls, as a trial and as links of up to 130,000 characters. Each link opened in under a second, and so did a page with 50 houses of 10,000 moves each.
- A link opened twice, over a dialog, while building, with a query, with a full stop after it, and with one character changed, which opened a house with A9 as bedroom, as README.md warns.
- Titles and hints that are too long, only Unicode spaces, right to left, or typed by an input method. Caps Lock, and digits that need Shift.
- Storage that's full, storage that's blocked, and a saved game cut short. The page said so each time, and play went on.

No other browser, real phone or screen reader was tried.

## 2027-01-09, second review, at acec6a4

The code hasn't changed since the review above, so its two bugs stand. This one looked at trials in several tabs, the building tools, play by pointer, and other windows. The notation, "the draft" and the browser are as above. Both new bugs need a second tab.

### Bugs

**1. A finished trial says "That's the par", but sets no par, if another tab has cleared the par and left the same plan.** The solution is lost, with no warning.

- Input: try the draft, and play e e G e e G, for par 2. In a second tab, choose Edit, paint a wall on B6, paint it back as music room, and close that tab. In the first, choose "Play it again", and play e e G e e G.
- Right answer: par 2 is saved, as it is when the same is done in one tab. README.md says that "Finishing sets the par and the solution", or else, for a draft that another tab has changed, that "the page says so".
- What it did: the card says "2 pulls. That's the par.", and there's no warning. But My houses lists "Draft, no par yet", and after "Keep building" or a reload, Copy link is disabled.
- Hanging a cord on row 2 and taking it away does the same. After that, "Keep building" and "Try it" show the finished game with "Those moves couldn't be retraced, so they set no par.", though the same moves had set it before.

**2. A trial calls a worse finish the par, and sends it, once another tab has set a lower one.**

- Input: try the draft, and make no move. In a second tab, play e e G e e G, for par 2, and close that tab. In the first, play e e G G G e e G, choose Copy link, and open the link in another browser.
- Right answer: "4 pulls. The par stays at 2.", and a link with par 2. README.md says that a later finish replaces the par and solution "only with fewer pulls".
- What it did: the card says "4 pulls. That's the par.", the tally says "par 4", and the link opens with par 4. All the while, My houses in that same tab lists "Draft, par 2". The saved par isn't harmed.
- A title goes the same way. Rename the draft Mine in the second tab, and the first lists Mine, but its link opens The Narrow Door.

### For the owner to decide

- **A finger that tries to zoom or scroll the plan paints it, and clears the par and the trial.** At 390 by 700 a square is 23 pixels wide. A pinch from E6 and H7 doesn't zoom, and paints walls from B6 to E6. At 667 by 375, a phone on its side, the plan is over twice as tall as the room for it, and a swipe up from C5 paints walls from C1 to C5. Undo brings back the par.
- **A drag that ends refused clears the par without saying so.** With par 2, drag a wall from D1 to D3. The tally changes to "no par yet", but the sentence is only "That would leave the piano in a wall.", and not that Undo brings the par back.
- **A reload opens the house that any tab opened last.** Open Six Paces, open a draft in a second tab, and close that tab. Play on in the first, and reload. The draft opens for building, where a cord's key is an edit.
- **The buttons don't fit a phone that's 320 pixels wide.** The page is 345 wide there, so "Try it" and "Hint" are cut off. At 360 they fit.

### What else was tried, with no bug found

- 5,000 random actions of building, by mouse, touch and keys: every tool, drags, cords, typing, Undo, Redo, reloads and visits to another house. After each, the plan, the title and whether Undo and Redo were enabled agreed with a model written for this review.
- 2,100 random clicks, drags, pulls, Undos and reloads in trials of some 30 random houses. No click on the floor pushed anything, and no drag moved a second piece. Each of the 52 finishes set a par, and its link opened in another browser with that par.
- 656 links that were cut short or had a byte changed. Each was refused with the sentence, or opened a house, and none made the page panic.
- Back and Forward after a link, a site that isn't secure, a browser that won't copy, a damaged sound switch, Enter held on a tassel, keys while a dialog is open, dark mode, and thirteen windows from 320 by 568 to 2560 by 1300.

No other browser, real phone or screen reader was tried. Touch was Chromium's imitation of it.
