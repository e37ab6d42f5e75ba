# Reviews

## 2027-01-08, of f19ad05

Two bugs, both in moving a card. None was found in the swaps, the scores, the place or the saves.

### Bugs

**1. Once the page is scrolled, a lifted card jumps away, and on a phone it vanishes.**

- Input: a 360 by 700 touch screen, Novice, deal 7, round 1. Scroll down to the bell, so that all six cards show. Rest a finger on Cinder, and drag it toward Drizzle.
- Right answer: Cinder stays under the finger, as it does on a page that isn't scrolled. The page says "Drag your favorites to the front", and a phone has to scroll to reach the cards.
- What it did: Cinder was drawn 432 pixels too high, which is how far the page was scrolled. That's wholly off the screen, so there were five cards and a hole until it was dropped. The drop did land in the hole.
- Tapping a card's number does the same. So do the mouse and the keys at 1024 by 700: scrolled to the bell, the lifted card is 260 pixels too high, over the circle.

**2. While a card is lifted, the odds aren't those of the ranking that the bell plays, so a "0% chance" can win.**

- Input: 1280 by 800, Novice, deal 7, round 1. Press Space on Bubble's number, and Left five times. Without pressing Space again, click Ring the bell.
- Right answer: before the click, Bubble has 68% and Cinder 10%, as they do once Bubble is put down there. README.md says that a lifted card counts where it shows, and that 0% is kept for never.
- What it did: Bubble lay first, but was still dimmed, numbered 6 and marked "0% chance". Cinder still had 54%, and your arrow still pointed at Mei. The bell then gave "Bubble is yours! Your first choice, worth 0 points."

### For the owner to decide

- **The notebook can disagree with your place,** as README.md allows. At Novice, deal 18, ring once with the starting order. You're first with 7 points, and Isolde's Moon says 25%. But she'd be ahead of you with any of those lists, so it could say "no". In 11 of deals 1 to 300, being first after round 1 settles a cell that still shows a percentage.
- **The deal number gives every secret away.** New game shows it during play, and whoever plays that number in another browser sees the cards to come and, at the end, every list. That matters only if friends compete on a deal.

### What was tried

All of it was on the built page, in Chromium.

- 272 whole games at both levels, with random glamours, rankings and reloads, against a separate model written for this review. Starting orders, points, odds, hunches, swaps, the notebook, rumors, wary marks, "Without your glamour…", places and final scores all agreed. Every planning and review screen fit 1130 by 600.
- Six pointings, five wary rivals and a four-way tie, at 14 sizes from 320 to 2560 pixels wide. At 320 the notebook can scroll sideways by a few pixels, which hid nothing in the one that was looked at.
- Every change to the score and the place during a playback with sound. They changed once, together, at its end.
- Double clicks and double taps, ranking by mouse, keys and touch, two tabs ringing at once with the last glamour, and a press in a tab that's behind.
- 13 odd deal numbers, 8 damaged saves, and a browser that blocks storage.
