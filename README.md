# Familiar Swap Day

A card game in the browser. You and five rival apprentices each have a secret list of talents. In each of five rounds everyone is dealt a magical animal, and rings of compatible wishes all swap at once. The household that best fills its list wins.

1. **Groom** one animal, yours or a rival's, so that it seems to have two more stars of a talent.
2. **Rank** the six animals. Drag them, or press Space on a card's number, then the arrow keys, then Space again. They start in order of points.
3. **Ring the bell.** Everyone points at the owner of their favorite, closed rings trade and leave, and the rest point again.

That's Novice. At Master you have only three glamours, the rivals groom too, and one who has been fooled grows wary.

Your list has your score, and what place you're in so far, as nearly as the notebook can tell. Your notebook works out what the rivals lack from what they've done, and shows how a glamour would change your odds. On a phone or a tablet, both open from two buttons under Groom while you plan. The game is saved in the browser, and a friend can play the same cards by choosing its deal number and level under New game. The last screen shows both.

It's written in Stet, whose pages are experimental. It has only been tried in Chromium, and needs Node 22.15 or later to run from source.

    stet run --watch    # serves the page
    stet prove          # proves the claims
    stet test           # runs the tests, some of them in Chromium

## The rules

SPEC.md has the brief. These fill in what it leaves open.

- The deck has 30 animals, each with two stars in one talent and one in another. Every game uses them all.
- A list asks for 5, 4 and 3 stars of three talents, at 3, 2 and 1 points a star. A full line earns 3 more, and spare stars earn nothing. Equal scores share a place.
- You may groom a rival's animal. A glamour wears off before anything is scored.
- There are two levels. At Novice only you groom, as often as you like, and it always fools the rivals. Master's rules are below.
- A first visit is Novice, and so is a save from before there were levels. New game starts on the current level, and Deal again and Retry this deal keep it. A deal number gives the same cards, lists and rumors at both.
- A rival ranks by the points that each animal seems to add to their own household. A tie goes to the nearest animal clockwise, with their own last.
- Each rival lets slip one talent from their list, which is marked in their notebook row all game. The rest of it, and their score, stay secret until the end, but for what their pointing and grooming give away.
- Once the first swap has been played back, your list gives your best and worst place over all the lists that the notebook still allows, by the households as they stand. That's "second" if they're the same, "second or third" if they're next to each other, and otherwise "between first and fourth". A shared place has the same words. The true place waits for the last screen.
- That line changes with your score, when a playback ends or is skipped. At Master it may also narrow when you begin to plan, since the notebook learns then.
- A hunch's percentage is joined to its rival's name in the circle, where no arrow goes.
- After a round in which you groomed, the notebook says what you'd have won without it. If it can't be sure, it gives your chance of the same animal.
- However far the page is scrolled, a lifted card is under your finger or pointer, or else in its place among the six.
- A lifted card counts where it shows, for the numbers, the dimming, the odds, your arrow and the bell. Escape puts it all back.
- The bell settles the round, so reloading doesn't take it back.
- For half a second after a playback ends by itself, Next round and See the scores ignore any press, since it may have been meant for Skip to the end. After a skip, there's no such wait.
- All tabs share one game. A press in a tab that has fallen behind only brings it up to date, even with a card lifted, or if it would start a new game.
- A save that can't be read quietly gives a new deal, at Novice.

**At Master**

1. You have three glamours for the whole game. One is spent when the bell rings with it on.
2. One rival may groom each round, before you plan: Bram, Isolde, Kofi, Mei and then Tamsin. They find their favorite of the animals as dealt. Unless it's their own, they give their own animal a glamour of the talent that its owner let slip. That may be your rumor, which is marked on your list. You see the glamour, but aren't told the favorite.
3. A rival's glamour fools the other rivals, but not you or its maker. You can't groom that animal.
4. A rival who leaves a round with an animal wearing someone else's glamour, even the one that they brought, is wary from the next round on. A wary rival ranks the animals as dealt, and still grooms. The page says who has grown wary after every round, even the last.
5. The notebook learns from a rival's grooming, or their not grooming, when you begin to plan that round. Hunches and odds allow for both glamours and for who is wary. "Without your glamour…" leaves the rival's glamour on, and goes by who was wary during that round.

If a save has been edited to hold a fourth glamour, or one on the animal that a rival groomed, it opens, and that glamour is neither played nor spent.

## Limits

- A press on Skip to the end that's more than half a second late moves on, and that round's outcome can't be seen again.
- A finger can't bring up a housed animal's stars.
- A phone on its side doesn't show the whole circle.
- A short screen may open a round scrolled down.

## What's proved

The claims are in site/src/rules, and hold for all rankings, deals and saves, at both levels. They cover the rules, and not the page: turning your presses and drags into a plan, and drawing what the rules answer, are only tested. A swap is proved always to finish without crashing. For the rest, what's proved is that any answer is right, and not that one always comes.

**A swap** (pointing.stet, swap.stet)

- All six begin, and everyone in the circle points at their favorite of the animals still there.
- Someone is in a ring just when following the fingers leads back to them. They leave with the animal that they pointed at, and just the others point again.
- Within six turns everyone has left in a ring, with exactly one of that round's animals. None is shared or left behind.
- Nobody leaves with an animal that they ranked below the one that they brought.
- No two are left ranking each other's animal above their own, and no group could all have done better by trading among themselves.

**A game** (game.stet, session.stet, sight.stet)

- Each round's swap follows from your ranking and the five rivals' own, and from nothing else.
- Each round is played on its own cards, with the ranking and the glamour that you chose for it, unless Master forbids that glamour. If you chose no ranking, yours goes by points and ignores every glamour.
- At Novice, every glamour that you ask for is played, and there are no others.
- Grooming changes only the chosen animal's glamour, and each household gets the card as it was dealt.
- The bell plays one round, even if it's rung twice. That never changes an earlier round, and there are at most five.
- Every bell leads to a review of the very cards, glamours and ranking that the planning screen was given.

**Master** (game.stet, rivals.stet)

- No game plays your glamour in more than three rounds, on more than one animal in a round, or on an animal that a rival has groomed. Nothing else makes it refuse one.
- Only the rival whose turn it is grooms, and only their own animal. They give it the rumor of their favorite's owner, or nothing if that's themselves.
- A rival is wary just when the game is at Master and they left an earlier round with an animal wearing someone else's glamour.
- A wary rival ranks exactly as they would the cards that were dealt. Any other sees every glamour but their own.

**Points** (needs.stet, rivals.stet)

- Scores have the numbers given above, and one household is placed ahead of another just when it scores more.
- An animal adds points exactly when it has a talent whose line isn't full. Leaving any glamour aside, the points that it's said to be worth are what your score goes up by.
- A rival ranks by the points that each animal seems to add to their own household, and breaks ties clockwise.

**Your place so far** (notebook.stet, sight.stet)

- On every screen of every save, the range holds your true place. That's one more than the number of households that score more than yours, after just the rounds that have been played back. There's no range until one has been.
- The range is no wider than the notebook leaves it: some lists that it allows give the best place, and some the worst. Putting it into words is only tested.
- It's first alone only when nobody scores more, and after the fifth swap it holds your place on the last screen.
- No glamour or ranking that you try moves it, and nor does the bell until the playback ends. That the page knows when a playback has ended is only tested.

**Secrets** (sight.stet, notebook.stet, deal.stet)

- The starting order, the notebook, your range of places, the hunches and the odds, with your glamour or without, depend only on what you've been shown. They'd be the same with any other secret lists and cards to come that fit it. A rival's grooming counts as shown once you're planning that round.
- Before the end, only the deal number can tell you more. It gives the whole deal away to anyone who plays it, and New game shows it at any time.
- Someone who has left the circle shows no more of their ranking, and the screen with every list comes only after the last review.
- The notebook never rules out a rival's real list. It rules out every list that doesn't fit their rumor or their pointing, and at Novice no others. That it rules out just the right ones from their grooming, or their not grooming, is only tested.

The compiler stops the page's views from looking at the secrets: package.stet lets only sight.stet turn a save into a game, and only state.stet ask it to. That state.stet asks about the real save is only tested.

## What's checked as it runs

A save is refused, and a new game dealt, unless its deal number, level and seats are in range, it has at most five rounds, and each ranking has all six animals. Each deal is checked to have no glamours on its cards.

## What's only tested

- The deal: that it uses every card once, and that a number keeps its cards.
- That the odds without your glamour are right, and that a save reads back as the same game, even one from before there were levels. Generated games at both levels are compared with a plain model of the rules, in model.tests.
- Grouping a pointing into the rings that the chronicle tells of, for all the ways that six can point.
- That the page's notebook, score and place leave out a round until it has been played back.
- The notebook's percentages, the hunches and the odds, and that those allow for both glamours and for who is wary. The odds count every combination of suspected lists, and are compared with resolving each one, for up to four rankings a rival. They're rounded, but 0% and 100% are kept for never and always.
- All that the page draws and does. deals.tests reads its cards, glamours, wary marks, rumors, arrows, scores and places back against the model, through six whole games and from 36 saves, a third of them at Master. master.tests and place.tests play games that the owner worked out. The page's words, two tabs and fitting a phone or a short screen are tested mostly on deal 7.
- Where a lifted card is drawn, that the odds and the bell go by the order on show, and that a tab that's behind plays nothing. lifting.tests tries each with the keys, a click, a tap, and a drag by mouse or finger.
- The half second after a playback, for a click, a tap, Enter and Space.
- That none of the 36 arrows comes near a hunch's percentage.
- That whatever a tooltip says can be found out with the keyboard too.

How the chimes sound isn't tested, and nor is whether all deals are equally likely.

## The code

site/src/rules has the game as plain functions, state.stet holds the save of the one that's being played, views draws what the player may see of it, and art has the pictures.

The page uses Stet's look, sortable, data_table, dialog, tooltips and icons. The chronicle's pointings are toggle buttons and not widgets/tabs, since usually none of them is chosen, and so are a phone's list and notebook. Those two aren't in a dialog's sheet, which would stop you grooming while you read them.
