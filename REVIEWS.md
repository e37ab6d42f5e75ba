# Reviews

Nothing below is still open. The bugs have been mended, and README.md has the owner's decisions, under The rules and Limits.

## 2027-01-08, of f19ad05

Two bugs, both in moving a card. None was found in the swaps, the scores, the place or the saves.

### Bugs

**1. Once the page is scrolled, a lifted card jumps away, and on a phone it vanishes.**

- Input: a 360 by 700 touch screen, Novice, deal 7, round 1. Scroll down to the bell, so that all six cards show. Rest a finger on Cinder, and drag it toward Drizzle.
- Right answer: Cinder stays under the finger, as it does on a page that isn't scrolled. The page says "Drag your favorites to the front", and a phone has to scroll to reach the cards.
- What it did: Cinder was drawn 432 pixels too high, which is how far the page was scrolled. That's wholly off the screen, so there were five cards and a hole until it was dropped. The drop did land in the hole.
- Tapping a card's number does the same. So do the mouse and the keys at 1024 by 700: scrolled to the bell, the lifted card is 260 pixels too high, over the circle.

**2. While a card is lifted, the odds aren't those of the ranking that the bell plays, so a "0% chance" can win.**

- Input: 1280 by 800, Novice, deal 7, round 1. Press Space on Bubble's number, and Left five times. Without pressing Space again, click Ring the bell.
- Right answer: before the click, Bubble has 68% and Cinder 10%, as they do once Bubble is put down there. README.md says that a lifted card counts where it shows, and that 0% is kept for never.
- What it did: Bubble lay first, but was still dimmed, numbered 6 and marked "0% chance". Cinder still had 54%, and your arrow still pointed at Mei. The bell then gave "Bubble is yours! Your first choice, worth 0 points."

### For the owner to decide

- **The notebook can disagree with your place,** as README.md allows. At Novice, deal 18, ring once with the starting order. You're first with 7 points, and Isolde's Moon says 25%. But she'd be ahead of you with any of those lists, so it could say "no". In 11 of deals 1 to 300, being first after round 1 settles a cell that still shows a percentage.
- **The deal number gives every secret away.** New game shows it during play, and whoever plays that number in another browser sees the cards to come and, at the end, every list. That matters only if friends compete on a deal.

### What was tried

All of it was on the built page, in Chromium.

- 272 whole games at both levels, with random glamours, rankings and reloads, against a separate model written for this review. Starting orders, points, odds, hunches, swaps, the notebook, rumors, wary marks, "Without your glamour…", places and final scores all agreed. Every planning and review screen fit 1130 by 600.
- Six pointings, five wary rivals and a four-way tie, at 14 sizes from 320 to 2560 pixels wide. At 320 the notebook can scroll sideways by a few pixels, which hid nothing in the one that was looked at.
- Every change to the score and the place during a playback with sound. They changed once, together, at its end.
- Double clicks and double taps, ranking by mouse, keys and touch, two tabs ringing at once with the last glamour, and a press in a tab that's behind.
- 13 odd deal numbers, 8 damaged saves, and a browser that blocks storage.

## 2027-01-08, of cc88c90

A second look, where the review above didn't go. It found one small new bug, and more harm from that review's bug 1. Neither of that review's bugs has been mended.

### Bugs

**1. More on bug 1 above: the misplaced card can cover another, and then a move by two taps is lost.**

- Input: a 390 by 844 touch screen, Novice, deal 7, round 1. Scroll down just far enough to show the bell, which is 309 pixels. Tap Shanty's number, 5, and then Tango's number, 2.
- Right answer: Shanty goes second, as it does at 1280 by 800, or if you tap Tango's picture.
- What it did: the lifted Shanty was drawn over the top of Tango, whose 2 still showed through. The second tap put Shanty back in fifth place, and nothing was saved.

**2. With a card lifted, the bell in a tab that has fallen behind plays a round of a game that it hasn't shown.**

- Input: 1280 by 800, Novice, deal 7, round 1. Click Bubble's number. Make the tab fall behind, by running this in its own console, and then click Ring the bell.

      localStorage.session = '{"number":11,"level":"master","played":[{},{}],"plan":{"glamour":"fire"}}'

- Right answer: the tab shows deal 11's round 3, unplayed, as it does when no card is lifted. README.md says that a press in such a tab "only brings it up to date".
- What it did: it played and saved that round, and spent the glamour.
- A player will seldom meet this. I could make a tab fall behind only by hand, as state.tests does. A frozen tab, and one that was reached by Back, both caught up by themselves.

### For the owner to decide

- **A late click on Skip to the end skips the outcome too.** Next round takes its place when the playback ends. At Master, deal 7, give Drizzle Fire, ring, and click Skip a tenth of a second too late. Round 2 opens, and there's no way back to the pointings or to "You'd have had the same without your glamour."
- **A finger can't ask what stars a housed animal has.** At 390 by 844, Novice, deal 7, round 3, tap or hold Bram's first animal in Your notebook. Nothing comes up, where a mouse gets "Shanty the hare: 2 Tide, 1 Song". That leaves only the colors of a 23-pixel picture.
- **A phone on its side plays the swap back without you in sight.** At 844 by 390, the bell scrolls to the top of a circle that's 480 pixels high. You and Tamsin are below the edge, with your cards.
- **A new round can open with its circle scrolled away.** At 1024 by 700, the end of a playback scrolls down to Next round, and round 2 then opens 350 pixels down. At 844 by 390, at Master, the line that tells of the rival's grooming is off the screen too.

### What was tried

All but the last was on the built page, in Chromium.

- About 3,800 random clicks, taps, keys, drags and scrolls at four sizes, with drags cut short by a key, a turn of the screen or a canceled touch. There was no page error. At 318 stops, the screen was compared with a fresh load of its save, and 317 agreed. In the other, a tap on Skip to the end hadn't ended the playback, which 12 more tries didn't repeat.
- Moving a card by two clicks or two taps, and Tab, Enter, Escape, a talent, Sort by points and another tab's new game while one is lifted.
- Held and repeated keys, Back during a playback, a playback that ends under New game, storage that's full, and storage that's cleared from another tab.
- Where the page scrolls to after the bell, the playback and Next round, at ten sizes. Also forced colors, reduced motion, a 24-pixel default font, and the names that a screen reader gets for a phone's buttons.
- A processor slowed six times. Trying a glamour in round 1 took at most 0.4 seconds, over 21 deals.
- Whether deals are fair, which README.md says isn't tested. In 100,000 deals, from 9 to 999,999, each used every card once. Lists by seat, cards by seat and round, and which line is the rumor were as even as chance would make them.
