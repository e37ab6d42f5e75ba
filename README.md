# Familiar Swap Day

Familiar Swap Day is a card game that one person plays in a browser, against five rivals who are run by the computer. It's for anyone who likes a short game of deduction and bluff, and it needs no account.

You and your rivals are apprentices, and each of you has a secret **list** of three talents that you need. In each of five rounds, everyone is dealt a magical animal, whose card shows its talents as stars. Everyone then points at the owner of the animal that they want most. Wherever the pointing makes a closed **ring**, those apprentices swap and leave, and the rest point again. The animal that you leave with joins your **household**, and the household that best fills its list wins.

To get an animal, you need the pointing to lead from its owner back to you. These help you to arrange that:

- A **glamour** makes an animal seem to have two more stars of a talent, for one round. Giving an animal one is called **grooming** it.
- A **rumor** is one talent from a rival's list, which they let slip at the start.
- Your **notebook** works out which lists each rival might have, from their rumor and from what they've done since.
- A **hunch** is the notebook's guess at where a rival will point first, which is drawn as a dashed arrow. The **odds** under each card are your chance of leaving with that animal, as far as the notebook can tell.

There are two levels. At **Novice** only you groom. At **Master** the rivals groom too, and one who has been fooled grows **wary**, which means that no glamour fools them again.

## How to start and play

You need Stet, which is the language that the game is written in, and Node 22.15 or later. Stet's pages are experimental, and the game has only been tried in Chromium. Run this in the project's folder, and open http://127.0.0.1:8080.

    stet run --watch

Each round has three steps.

1. **Groom** an animal if you want to, by choosing it and pressing a talent.
2. **Rank** the six animals. Drag them, or press Space on a card's number, then the arrow keys, and then Space again.
3. **Ring the bell,** and watch the swap being played back.

Your list and your notebook are beside the circle of apprentices. On a phone or a tablet, they open from two buttons under Groom while you plan.

### An example

1. A first visit opens a guide. Press **To the circle** to close it.
2. Press **New game**, type **7** as the deal number, leave the level at Novice, and press **Deal**. You have Drizzle the toad, and your list asks for Fire, Moon and Storm. Cinder is first in your ranking, marked "+7" and "54% chance".
3. Press **Ring the bell**, and then wait or press **Skip to the end**. Pointing 1 reads "You, Mei and Tamsin swap in a ring." The outcome is "Cinder is yours!", and your list says "You're between first and fourth so far."
4. Press **Next round**. You have Neap, and would like Flint. Press **Fire** to give Neap a glamour, and Flint's odds go from "45% chance" to "48% chance".
5. Press **Ring the bell** again. The outcome is "Flint is yours!" and "Without your glamour, you'd have had Neap."

After the fifth round, **See the scores** shows every list and who has won.

## The rules

SPEC.md has the brief, and these rules fill in what it leaves open.

### What must always hold

- Everyone leaves a round with exactly one of that round's animals, and never with one that they ranked below the one that they brought.
- A swap follows from the six rankings alone, and a rival ranks by what their own household lacks.
- The rivals' lists and scores stay secret until the last screen, but for what their rumors, pointing and grooming give away.

### Cards and points

- The deck has 30 animals, each with two stars in one talent and one in another. Every game uses them all.
- A list asks for 5, 4 and 3 stars of three talents, at 3, 2 and 1 points a star. A full line earns 3 more, and spare stars earn nothing.

### Grooming and the two levels

- You may groom one animal in a round, which can be yours or a rival's. A glamour wears off before anything is scored.
- At Novice only you groom, in as many rounds as you like, and it always fools the rivals.
- At Master you have three glamours for the whole game. One is spent when the bell rings with it on.
- At Master one rival may groom each round, before you plan. The turn goes to Bram, Isolde, Kofi, Mei and then Tamsin. That rival finds their favorite of the animals as dealt. Unless it's their own, they give their own animal a glamour of the talent that its owner let slip. That may be your own rumor, which is marked on your list. You see the glamour, but aren't told the favorite.
- A rival's glamour fools the other rivals, but not you or its maker. You can't groom that animal.
- At Master a rival who leaves a round with an animal wearing someone else's glamour, even the one that they brought, is wary from the next round on. A wary rival ranks the animals as dealt, and still grooms. The page says who has grown wary after every round, even the last.

### Ranking

- A rival ranks by the points that each animal seems to add to their own household. A tie goes to the nearest animal clockwise, with their own last.
- Your own ranking starts in order of points.
- A card that you've lifted is drawn under your finger or pointer, or else in its position among the six, however far the page is scrolled. It counts where it shows, for the numbers, the dimming, the odds, your arrow and the bell. Escape puts it all back.

### The bell and the playback

- The bell settles the round, so reloading doesn't take it back.
- For half a second after a playback ends by itself, Next round and See the scores ignore any press, since it may have been meant for Skip to the end. After a skip, there's no such wait.

### The notebook

- Each rival's rumor is marked in their row of the notebook all game.
- At Master the notebook learns from a rival's grooming, or their not grooming, when you begin to plan that round.
- Hunches and odds allow for every glamour on show, and for who is wary. A hunch's percentage is joined to its rival's name in the circle, where no arrow goes.
- After a round in which you groomed, the notebook says what you'd have won without your glamour. If it can't be sure, it gives your chance of the same animal. It leaves a rival's glamour on, and goes by who was wary during that round.

### Your place

- Equal scores share a place. Your true place waits for the last screen.
- Until then, your list gives your best and worst place over all the lists that the notebook still allows, by the households as they stand. That's "second" if they're the same, "second or third" if they're next to each other, and otherwise "between first and fourth". A shared place has the same words.
- That line appears once the first swap has been played back, and changes with your score, when a playback ends or is skipped. At Master it may also narrow when you begin to plan, since the notebook learns then.

### Deals, saves and tabs

- A deal number gives the same cards, lists and rumors at both levels, so a friend can play your game by choosing its number and level under New game. The last screen shows both.
- New game starts on the current level, and Deal again and Retry this deal keep it.
- The game is saved in the browser. A first visit is a new deal at Novice, and a save that can't be read quietly gives one too. A save from before there were levels opens at Novice.
- If a Master save has been edited to hold a fourth glamour, or one on the animal that a rival groomed, it opens, and that glamour is neither played nor spent.
- All tabs share one game. A press in a tab that has fallen behind only brings it up to date, even with a card lifted, or if it would start a new game.

### Limits

- A press on Skip to the end that's more than half a second late moves on, and that round's outcome can't be seen again.
- A finger can't bring up a housed animal's stars.
- A phone on its side doesn't show the whole circle.
- A short screen may open a round scrolled down.
- The deal number gives the whole deal away to anyone who plays it, and New game shows it at any time.

## What's proved

`stet prove` proves the claims in site/src/rules, which hold for all rankings, deals and saves, at both levels. They cover the rules, and not the page. A swap is proved always to finish without crashing. For the rest, what's proved is that any answer is right, and not that one always comes.

**A swap** (pointing.stet, swap.stet)

- All six begin, and everyone in the circle points at their favorite of the animals still there.
- Someone is in a ring just when following the fingers leads back to them. They leave with the animal that they pointed at, and just the others point again.
- Within six turns everyone has left in a ring, with exactly one of that round's animals. None is shared or left behind.
- Nobody leaves with an animal that they ranked below the one that they brought.
- No two are left ranking each other's animal above their own, and no group could all have done better by trading among themselves.

**A game** (game.stet, round.stet, session.stet, stage.stet)

- Each round's swap follows from your ranking and the five rivals' own, and from nothing else.
- Each round is played on its own cards, with the ranking and the glamour that you chose for it, unless Master forbids that glamour. If you chose no ranking, yours goes by points and ignores every glamour.
- Each household gets the card as it was dealt.
- The bell plays one round, even if it's rung twice. That never changes an earlier round, and there are at most five.
- Every bell leads to a review of the very cards, glamours and ranking that the planning screen was given.

**Grooming and wariness** (grooming.stet, wariness.stet, rivals.stet, game.stet, session.stet)

- Grooming changes only the chosen animal's glamour.
- At Novice, every glamour that you ask for is played, and there are no others.
- No game at Master plays your glamour in more than three rounds, on more than one animal in a round, or on an animal that a rival has groomed. Nothing else makes it refuse one.
- Only the rival whose turn it is grooms, and only their own animal. They give it the rumor of their favorite's owner, or nothing if that's themselves.
- A rival is wary just when the game is at Master and they left an earlier round with an animal wearing someone else's glamour.
- A wary rival ranks exactly as they would the cards that were dealt. Any other sees every glamour but their own.

**Points** (needs.stet, places.stet, rivals.stet)

- Scores have the numbers given above, and one household is placed ahead of another just when it scores more.
- An animal adds points exactly when it has a talent whose line isn't full. Leaving any glamour aside, the points that it's said to be worth are what your score goes up by.
- A rival ranks by the points that each animal seems to add to their own household, and breaks ties clockwise.

**The notebook** (notebook.stet, sight.stet, proofs/true_lists.stet)

- The notebook never rules out a rival's real list.
- It rules out every list that doesn't fit their rumor or their pointing, and at Novice no others.

**Your place so far** (place_range.stet, proofs/true_place.stet)

- On every screen of every save, the range of places holds your true place. That's one more than the number of households that score more than yours, after just the rounds that have been played back. There's no range until one has been.
- The range is no wider than the notebook leaves it: some lists that it allows give the best place, and some the worst.
- It's first alone only when nobody scores more, and after the fifth swap it holds your place on the last screen.
- No glamour or ranking that you try moves it, and nor does the bell until the playback ends.

**Secrets** (proofs/secrets.stet, stage.stet, swap.stet)

- The starting order, the notebook, your range of places, the hunches and the odds, with your glamour or without, depend only on what you've been shown. They'd be the same with any other secret lists and cards to come that fit it. A rival's grooming counts as shown once you're planning that round. Before the end, only the deal number can tell you more.
- Someone who has left the circle shows no more of their ranking, and the screen with every list comes only after the last review.

The compiler also stops the page's views from looking at the secrets. package.stet lets only sight.stet and stage.stet turn a save into a game, and only state.stet ask them to.

## What's checked as it runs

A save is refused, and a new game dealt, unless its deal number, level and seats are in range, it has at most five rounds, and each ranking has all six animals. Each deal is checked to have no glamours on its cards.

## What's only tested

`stet test` runs the tests, some of them in Chromium. Nothing in this section is proved.

**The rules**

- A deal uses every card once, and a number keeps its cards.
- Generated games at both levels agree with a plain model of the rules, in model.tests. A save reads back as the same game, even one from before there were levels.
- A pointing is grouped into the right rings for the story of the swap, in all the ways that six can point.
- The notebook rules out just the right lists from a rival's grooming, or their not grooming.
- The notebook's percentages, the hunches and the odds are right, with your glamour or without, and allow for both glamours and for who is wary. The odds count every combination of suspected lists, and are compared with resolving each one, for up to four rankings a rival. They're rounded, but 0% and 100% are kept for never and always.
- Looking back to a round, as its review does for the prize's points and for who has grown wary, gives just what you knew when you planned it.

**The page**

- The page turns your presses and drags into the right plan, asks the rules about the real save, and draws what they answer. deals.tests reads its cards, glamours, wary marks, rumors, arrows, scores and places back against the model, through six whole games and from 36 saves, a third of them at Master. master.tests and place_range.tests play games that the owner worked out, and app.tests plays the example above.
- The page knows when a playback has ended, and its notebook, score and place leave a round out until then. For the next half second, the way on ignores a click, a tap, Enter and Space.
- The range of places is put into the right words. The page's other words, two tabs and fitting a phone or a short screen are tested mostly on deal 7.
- A lifted card is drawn where it should be, the odds and the bell go by the order on show, and a tab that's behind plays nothing. lifting.tests and tabs.tests try these with the keys, a click, a tap, and a drag by mouse or finger.
- None of the 36 arrows comes near a hunch's percentage.
- Whatever a tooltip says can be found out with the keyboard too.

How the chimes sound isn't tested, and nor is whether all deals are equally likely.

## The code

It's all in site/src.

- The folder rules has the game as plain functions. A `Session` is the save, which replays to a `Game` with all of its secrets. The page gets only a `Sight`, which is what the player may know, and a `Stage`, which is the screen that they're on. The proofs that compare those with the secrets are in rules/proofs.
- state.stet holds the save of the game that's being played, and runs the playback.
- The folder views draws what the player may see, art has the pictures, and story.stet has the words that tell of a game.
- A file's tests are beside it. Those that span several views are at the top, by subject, with the helpers that they share in helpers.tests and gestures.tests.

In the code, a card has a *position* in a ranking, from 0, and a household has a *place*, from 1. Rounds count from 0, except in what the player reads.

The page uses Stet's look, sortable, data_table, dialog, tooltips and icons. The pointings in the story of a swap are toggle buttons and not widgets/tabs, since usually none of them is chosen, and so are a phone's list and notebook. Those two aren't in a dialog's sheet, which would stop you grooming while you read them.
