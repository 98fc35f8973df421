# Reviews

## 2027-01-09, of 8cf0dbe

### What was tried

The built page was driven in Chromium, by mouse, keys and emulated touch.

- In all 110 castles, random pulls and a random pegboard were compared with a separate model in exact fractions, read as fractions or as decimals. Each castle's rigging was rebuilt backward on other pulleys and accepted, and all hundred mysteries were won. None of 1,801 comparisons differed. The model also confirmed rules 3 and 6 of fairness, and that no mystery is won in one pull.
- A search for the pegboard with the largest numbers got to about 41,000 in the solver, which is far from an overflow.
- Double clicks, shortcuts behind a dialog, undo and redo, a drag that ends outside the picture, 500 random steps on the pegboard, two tabs in one delivery, odd links, damaged saves, a tab from before the mysteries, and five sizes of phone and tablet. No real phone or other browser was tried.

### Bugs, worst first

**1. On a phone that's held sideways, a swipe doesn't scroll the page, and the game is out of reach.**

- Input: open the page on a touch screen of 844 × 390 or 667 × 375. Only the header and the top of the cereal box are in sight. Swipe up on the picture with one finger.
- Right answer: the page scrolls, or the game fits the screen. Nothing can be played until it does, since at 844 × 390 handle A is 620 px down the page and "Pull A" is 875 px down.
- What it did: it stayed at the top, after three swipes. A swipe that began on the header moved it 68 px, and a flick 134 px. The picture then filled the screen with no handle in sight, and more swipes at its left, middle and right did nothing. Two fingers do scroll it, and so does one in the 8 px margin beside the picture, but nothing says so.

**2. The notebook leaves out the clamp on the handle that was pulled, and so shows a jam that the castle doesn't have.**

- Input: in a fresh Butter Gate, press "Pull A". Clamp A, and press "Pull B". Then press "Pull A" with the peg still on, which is an easy slip.
- Right answer: the newest line shows that A was clamped, as the line for B does. A player deduces the rigging from these lines, and a jam with nothing clamped would mean that A can never move.
- What it did: it wrote the lines below, of which the first and the last both read as a pull of A with nothing clamped. The status says "A is clamped itself" only until the next pull or clamp, while the line is saved. Only its button's label for screen readers still names the clamp.

      A      B   Door  Tea  Ladle
      jam    0   0     0    0
      clamp  ↓4  0     ↑4   ↑4
      ↓4     0   ↑4    0    0

### For the owner to decide

README.md allows or names each of these. They were all seen, and could hurt a player.

1. **One pull in an old tab erases every mystery's progress.** With a tab still running ceb9b86, from before the mysteries, "Pull A" there took a new tab from 300 of 300 cheeses to 0. Neither tab warned. The old text is kept under "drawbridge.replaced", but the page doesn't offer it. A rollback to that page has the same risk.
2. **One bad value in a save gives a fresh game in all 110 castles, with no notice.** A full save did that with one pull changed from 4 notches to 7, and also with its last five characters cut off. README.md's rule is that a pull that its castle couldn't have is just left out. This isn't counted as a bug, since no way was found for the page to write such a save. The old text is kept under "drawbridge.unread", but the page doesn't offer it.
3. **With "Decimals", a goal can read as met and stay unticked.** In Quarter Pound Fort's delivery, let A out 6, pull A 3 with B clamped, and then let B out 6 with nothing clamped. Both spoons read ↓2, and "Bring the milk to its shelf, at ↓2" isn't ticked, since they're at 407/204. The note that the notebook has for such a case isn't shown here. The model finds the same in mysteries 89 and 91, within four pulls.
4. **A check can cost a cheese without saying so.** In Butter Gate, pull A, tie "A – Door" and press "Check my rigging". The mice add a line, and "Solved unaided" is lost for that visit. A peek asks first, but here neither the button, the verdict nor "How to play" mentions cheese.
5. **"Cut all" can't be undone after a look at another castle,** and a reload puts a delivery back at rest. Neither asks first.

Two other gaps were tried, and seem harmless. A pegboard can move a part by 1/685, which reads ↑0. Another sends a pulley off the top of the picture, and it comes back when a spot is clicked.
