# Reviews

## 2027-01-09, at 318d76b

I played the built site in Chromium, from a plain file server, with keys, a mouse and an emulated touch screen. Columns count from 0.

- 106 random games on routes, dates and surprises, each opened by its link, agreed with a model that I wrote apart from the code. Their moves, with bad drops and undos, went in as saved games. I compared the fees, the bill's lines, the bosun's first and last figures, the copied link and the logbook.
- I also tried 18 odd addresses, three languages and time zones, two tabs, Back and Forward, held keys, double clicks and taps, blocked storage, a logbook and a game cut short, a game of 6,000 moves, "Too high" through a sweep, and eight sizes of screen with and without touch.

No proved rule failed, and no fee was worked out wrongly.

### Bugs

**1. After Back, one drop loses a game under way, with no question.**

- Input: with nothing saved, open the page. In the same tab, open `?voyage=gale`, and drop at 0 4 8. Press the browser's Back, and then Space. Close the tab, and open the page again.
- Right answer: the Gale Warning game is kept until it's given up. README.md says "A game under way has to be given up before another starts", and only one tab was used.
- What it did: Back showed an empty Maiden Voyage, and Space replaced the saved game with that one drop. Nothing asked or warned, and the page then opened on Maiden Voyage. Only Forward, in the same tab, still finds the lost game.
- A game that was given up comes back in the same way. Drop at 0 1 on Maiden Voyage, open `?voyage=gale`, answer "Give up", drop at 0 4 8, and press Back. Maiden Voyage is there with its two containers, and its next drop replaces the saved Gale Warning.

**2. On a touch screen 320 by 568, the bill's fees are cut off.**

- Input: with touch on (`add_touch_screen()`), play the ticket's case 1: drop at 0 1 3 1 0 4 3 3 3 0 on Maiden Voyage, and sail.
- Right answer: $200 and $100 can be read, as they can at that size with a mouse.
- What it did: the lines end in a clipped "$20" and "$10", over a total of $300. In case 8, the Fee column shows only "$" for $100 and "$1," for $1,200, and nothing on the other seven lines. The table has to be swiped sideways.
- That's with DejaVu Sans as the system's font. With Liberation Sans, case 8 loses only the edge of each last digit. From 360 pixels wide, both bills can be read.

**3. On a phone that's on its side, the warning about a link covers the toolbar.**

- Input: with touch on, at 667 by 375, open `?voyage=atlantis`, and tap Voyages.
- Right answer: the list opens. The page "opens as it would without" the link, and its own test says that a warning covers no button.
- What it did: the warning lies over most of Voyages, Start over, Mute and How to play until it's dismissed, and the tap did nothing. It covers them at 568 by 320 too. On an upright touch screen, from 320 to 412 wide, it covers the fees and par instead. With a mouse it covers none of these.

### For the owner to decide

README.md allows each of these, but a player could be hurt or surprised.

1. **A link doesn't always start with an empty hold, no fees and nothing to click,** as the ticket asks. After drops at 3 3 1 on Maiden Voyage, `?voyage=maiden` opens that game, with two containers aboard and $50 due, and doesn't say why. A link to another voyage asks "Give up this game?" first.
2. **Two tabs share one saved game, and links tend to open in new tabs.** Open `?voyage=surprise-5` and `?voyage=gale` side by side, drop three in the first and one in the second, and reload the first. Its three drops are gone, and the question that it asks is only about losing Gale Warning. Likewise, "Give up" in a link's new tab unsaves the game that the first tab still shows, so a reload there loses it.
3. **The best for a linked date is kept, but is shown only on that very day.** After case 4, the logbook has $100 for 2026-12-25, and neither the bill nor the list of voyages shows a best for it. For a past date, they never will.

## 2027-01-09, at 1d5bae5

The code is as it was for the review above, so I looked where that one didn't, and haven't repeated its findings. I played the built site in Chromium, with touch emulated. Columns count from 0.

- I played 20 games at the crane, with 362 drops and some undos, beside a model of my own. They agreed on the marker's place, price and outlines at 2,106 places, and on the hold, the tags and those ashore after each drop.
- I watched those 20 voyages frame by frame, with up to 15 lifts at one port. No container passed through another in the hold or left the picture, and the fees rose by $100 at a time to the bill.
- I also tried short windows, small phones with up to 11 ashore, large text, forced colors, the accessibility tree, a pinch, sound begun by touch, keys in each dialog, Caps Lock, a held Enter, a press held past the last drop, double clicks that open a dialog or dismiss a warning, full storage, damaged settings, and copying over plain HTTP.

No proved rule failed, and no fee was worked out wrongly. The bugs are all in how the page is drawn or pressed.

### Bugs

**1. In a short window under 560 pixels wide, the ship isn't shown at all.**

- Input: open the page at 546 by 264, which is a laptop's window of 1366 by 660 zoomed to 250%. Or open it on a touch screen 360 by 320, which is half of a phone's split screen.
- Right answer: the hold and the crane can be seen, if only by scrolling, since the game can't be played without them. At 560 by 264 they can.
- What it did: it showed the top bar, the queue and the buttons, with a picture 0 pixels high. Scrolling doesn't find it, and Space still drops containers, unseen.
- The picture is a strip 34 pixels high at 512 by 330 (1024 by 660 at 200%), and 22 pixels high on a touch screen 533 by 320.

**2. A double click that dismisses a warning drops a container.**

- Input: with a mouse, at 1280 by 760, drop at 0 on Maiden Voyage, and open `?voyage=atlantis`. While the marker is at column 0, double-click the warning's ×.
- Right answer: the warning goes, and nothing else happens. README.md has a click drop nothing just after a dialog closes, "since it may be the rest of a double click", and this is the same slip.
- What it did: the container was dropped with no support, and the fees went from $0 to $50, which no undo takes back. With nothing saved, the same double click stowed the first container. A double tap didn't do it.

**3. On a small phone with many ashore, the bosun's figure covers the bottom of the hold.**

- Input: on a touch screen 375 by 553, open `?voyage=gale`, drop at 0 7 9 9 4 5 1 1 2 9 9 10, and ask the bosun. Eleven are ashore.
- Right answer: the figure is "shown under the hold", as README.md and the ticket say, and the stowed numbers can be read.
- What it did: the picture had shrunk to 113 pixels, with tiers 9 pixels high, under a top bar of three rows. The figure lay over the floor tier, and hid up to three quarters of each number there.
- At 320 by 568, drop at 4 2 5 4 5 10 7 0 1 1 5 1 5, which leaves six ashore, and ask. The figure hides a third of his own mark. With a mouse at those two sizes, or with touch at 360 by 640, it's clear of the hold in that game.

**4. With forced colors, the queue doesn't show how long its containers are.**

- Input: turn on forced colors, as a high contrast theme does (I emulated `forced-colors: active`). At 800 by 560, on Gale Warning, drop at 1 7 2 2 10 10 1.
- Right answer: each container in the queue and ashore has a shape, since its length decides where it can go and whether it's left ashore.
- What it did: only the queue's first has an outline. The rest, and all three ashore, are bare digits, unevenly spaced. The picture is drawn as usual.

### For the owner to decide

1. **A pinch on the picture drops a container.** On a touch screen 360 by 640, open `?voyage=gale`, and spread two fingers on the hold to read it. The page zooms, and the container is dropped. A swipe on the picture drops one too. That follows from dropping as the finger goes down, but the picture is what a player would want to enlarge.
2. **A slow double tap can buy an undo, or set sail.** The half second after a dialog closes guards only drops. At 390 by 780, drop at 0 1 3 and tap Start over. Then tap twice, 0.4 seconds apart, outside the question and over Undo. The second tap undoes, for $50. Two such taps on Drop for the last container set sail, which ends undoing. Taps 0.25 seconds apart behind the question, or 0.3 on Drop, did neither.
3. **With storage full, the list shows a best that isn't kept.** Fill the storage before the last drop of the ticket's case 1, and sail. The list says "Best $300", and after a reload "Not sailed yet". The one warning is that the *game* can't be saved.
4. **A screen reader is told where the bosun's mark is, but not where the marker is.** The picture is one image, "The ship", with bare digits in it. Nothing gives the hanging container's length or where it would land, so his $25 advice can't be followed by ear. I read the accessibility tree, and used no screen reader.
