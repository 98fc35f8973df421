# Reviews

## 2027-01-09, of 8cf0dbe

### What was tried

The built page was driven in Chromium, by mouse, keys and emulated touch.

- In all 110 castles, random pulls and a random pegboard were compared with a separate model in exact fractions, read as fractions or as decimals. Each castle's rigging was rebuilt backward on other pulleys and accepted, and all hundred mysteries were won. None of 1,801 comparisons differed. The model also confirmed rules 3 and 6 of fairness, and that no mystery is won in one pull.
- A search for the pegboard with the largest numbers got to about 41,000 in the solver, which is far from an overflow.
- Double clicks, shortcuts behind a dialog, undo and redo, a drag that ends outside the picture, 500 random steps on the pegboard, two tabs in one delivery, odd links, damaged saves, a tab from before the mysteries, and five sizes of phone and tablet. No real phone or other browser was tried.

### Bugs, worst first

**1. On a phone that's held sideways, a swipe doesn't scroll the page, and the game is out of reach.**

- Input: open the page on a touch screen of 844 × 390 or 667 × 375. Only the header and the top of the cereal box are in sight. Swipe up on the picture with one finger.
- Right answer: the page scrolls, or the game fits the screen. Nothing can be played until it does, since at 844 × 390 handle A is 620 px down the page and "Pull A" is 875 px down.
- What it did: it stayed at the top, after three swipes. A swipe that began on the header moved it 68 px, and a flick 134 px. The picture then filled the screen with no handle in sight, and more swipes at its left, middle and right did nothing. Two fingers do scroll it, and so does one in the 8 px margin beside the picture, but nothing says so.

**2. The notebook leaves out the clamp on the handle that was pulled, and so shows a jam that the castle doesn't have.**

- Input: in a fresh Butter Gate, press "Pull A". Clamp A, and press "Pull B". Then press "Pull A" with the peg still on, which is an easy slip.
- Right answer: the newest line shows that A was clamped, as the line for B does. A player deduces the rigging from these lines, and a jam with nothing clamped would mean that A can never move.
- What it did: it wrote the lines below, of which the first and the last both read as a pull of A with nothing clamped. The status says "A is clamped itself" only until the next pull or clamp, while the line is saved. Only its button's label for screen readers still names the clamp.

      A      B   Door  Tea  Ladle
      jam    0   0     0    0
      clamp  ↓4  0     ↑4   ↑4
      ↓4     0   ↑4    0    0

### For the owner to decide

README.md allows or names each of these. They were all seen, and could hurt a player.

1. **One pull in an old tab erases every mystery's progress.** With a tab still running ceb9b86, from before the mysteries, "Pull A" there took a new tab from 300 of 300 cheeses to 0. Neither tab warned. The old text is kept under "drawbridge.replaced", but the page doesn't offer it. A rollback to that page has the same risk.
2. **One bad value in a save gives a fresh game in all 110 castles, with no notice.** A full save did that with one pull changed from 4 notches to 7, and also with its last five characters cut off. README.md's rule is that a pull that its castle couldn't have is just left out. This isn't counted as a bug, since no way was found for the page to write such a save. The old text is kept under "drawbridge.unread", but the page doesn't offer it.
3. **With "Decimals", a goal can read as met and stay unticked.** In Quarter Pound Fort's delivery, let A out 6, pull A 3 with B clamped, and then let B out 6 with nothing clamped. Both spoons read ↓2, and "Bring the milk to its shelf, at ↓2" isn't ticked, since they're at 407/204. The note that the notebook has for such a case isn't shown here. The model finds the same in mysteries 89 and 91, within four pulls.
4. **A check can cost a cheese without saying so.** In Butter Gate, pull A, tie "A – Door" and press "Check my rigging". The mice add a line, and "Solved unaided" is lost for that visit. A peek asks first, but here neither the button, the verdict nor "How to play" mentions cheese.
5. **"Cut all" can't be undone after a look at another castle,** and a reload puts a delivery back at rest. Neither asks first.

Two other gaps were tried, and seem harmless. A pegboard can move a part by 1/685, which reads ↑0. Another sends a pulley off the top of the picture, and it comes back when a spot is clicked.

## 2027-01-09, a second review, of 694b27b

The code is the same as in the review above, whose findings are still open and aren't repeated here.

### What was tried

The released page was driven in Chromium, by mouse, keys and emulated touch. No real phone, screen reader or other browser was tried. Apart from what's listed below, nothing went wrong.

- Pinching and scrolling with two fingers, and threading by drags and taps at a phone's width.
- Storage that's blocked or full, where play goes on and a notice says that nothing was saved. Coming back to the page with Back, after another tab had played, which lost nothing.
- Back, or a pasted link, while "Start afresh" or "Peek" is being asked. The question closes, and the other castle isn't touched.
- Notebooks of up to 192 lines, which is every pull of a castle. The last line can be reached, and a cut takes about 0.1 s.
- All hundred mysteries' hints, as the page words them, against a separate model in exact fractions. Each equation and count is true. In none of the 110 open boxes does one stretch of cord lie along another.
- The ticket's seven cases, Escape and undo with nothing focused, a castle's three steps by keyboard, widths from 320 px, and high contrast.
- 1,745 random clicks, drags, keys, links and reloads, shared between two tabs. There was no error, and no cheese was lost.

### Bugs, worst first

**1. Pinching to zoom, or scrolling with two fingers, spills the milk and costs a cheese if one finger is on a handle's mouse.**

- Input: on a touch screen of 390 × 844, open Tipsy Turret. Tie "A – Door", "A – Wheel 1 – Beam", "Hook 1 – Teaspoon", "A – Wheel 2 – B" and "Hook 2 – Ladle". Press "Check my rigging" and "Open the box". Put one finger on the mouse that hangs from A and another on the fridge, both at once, and spread them diagonally. Then reload, go to step 3, clamp B and let A out 6.
- Right answer: the page zooms, nothing moves, and the delivery wins three cheeses, as it does without the pinch. In step 1 the same pinch makes no pull. A player has reason to do this: the rulers' figures are 6 px high there, and two fingers are the only way to scroll from the picture.
- What it did: it zoomed, and also pulled A one notch. The readings were ↓1, ↑1/5, ↑1, ↑1/2, ↑2/5, with "Splash!". The spill was saved, so the delivery won two cheeses, without "Not a drop spilled". Getting that one back takes starting afresh and rebuilding the castle.
- It happened at three speeds, with the finger on A landing first or second, and when both fingers swiped up to scroll. It didn't when the fingers moved exactly sideways, or when neither was on a handle.

### For the owner to decide

Nothing in SPEC.md or README.md rules these out. Both were seen.

1. **In high contrast, the castles' buttons don't show their cheeses.** With forced colors on, as in a Windows contrast theme, and 150 of 300 cheeses won, all hundred buttons under "Mystery" look alike. So do the ten, but for the open one. Only hovering over each tells which are won.
2. **A new line can go into the notebook out of sight.** At 1366 × 650, make twelve different pulls in mystery 82, scroll the notebook down, and make another. Its line goes in at the top, and the notebook stays scrolled past it.
