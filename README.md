# Familiar Swap Day

A card game in the browser. You and five rival apprentices each have a secret list of talents. In each of five rounds everyone is dealt a magical animal, and rings of compatible wishes all swap at once. The household that best fills its list wins.

1. **Groom** one animal, yours or a rival's, so that it seems to have two more stars of a talent.
2. **Rank** the six animals. Drag them, or use Space and the arrow keys on a card's number. They start in order of points.
3. **Ring the bell.** Everyone points at the owner of their favorite, closed rings trade and leave, and the rest point again.

Your notebook works out what the rivals lack from where they've pointed, and shows how a glamour would change your odds. The game is saved in the browser, and a friend can play the same cards by entering its deal number under New game.

It's written in Stet, whose pages are experimental. It has only been tried in Chromium, and needs Node 22.15 or later to run from source.

    stet run --watch    # serves the page
    stet prove          # proves the claims
    stet test           # runs the tests, some of them in Chromium

## The rules

SPEC.md has the brief. These fill in what it leaves open.

- The deck has 30 animals, each with two stars in one talent and one in another. Every game uses them all.
- A list asks for 5, 4 and 3 stars of three talents, at 3, 2 and 1 points a star. A full line earns 3 more, and spare stars earn nothing. Equal scores share a place.
- Only you groom. A glamour always fools the rivals, and wears off before anything is scored.
- A rival ranks by the points that each animal seems to add to their own household. A tie goes to the nearest animal clockwise, with their own last.
- Each rival lets slip one talent from their list. The rest of it, and their score, stay secret until the end.
- The bell settles the round, so reloading doesn't take it back.

## What's proved

These hold for all rankings, and the claims are in site/src/rules.

- Everyone leaves a round with exactly one of that round's animals. None is shared or left behind.
- Nobody leaves with an animal that they ranked below the one that they brought.
- At each pointing, everyone points at their favorite of the animals still in the circle, and everyone in a ring gets the one that they pointed at.
- The pointing ends within six turns, and no two apprentices are left ranking each other's animal above their own.
- A rival ranks an animal that seems to add more points above one that seems to add fewer. An animal adds points exactly when it has a talent that the household lacks.
- Grooming changes only the chosen animal, and no glamour reaches a household.
- Playing a round never changes an earlier one, and there are at most five.

Two rules rest on what the code is given, and not on a claim. The function that resolves rings receives only the rankings, and the notebook receives only the rumors and the rounds that you've seen.

## What's only tested

- That rings are found correctly, and that just those outside them point again. Generated rankings are compared with the textbook method.
- The shuffle, the scoring's numbers, what counts as lacking, and how ties are broken.
- That the notebook never rules out a rival's true list, and its percentages. The odds under the cards are estimates from 2,000 rehearsals, and can be a few points out.
- The page: its arrows, cards, words and scores, dragging, saving, two tabs, and fitting a phone.

How the chimes sound isn't tested.

## The code

site/src/rules has the game as plain functions, state.stet holds the one that's being played, views draws it, and art has the pictures.

The page uses Stet's look, sortable, data_table, dialog, tooltips and icons. The chronicle's pointings are toggle buttons and not widgets/tabs, since usually none of them is chosen.
