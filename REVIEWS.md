# Reviews

## 2027-01-09, at 318d76b

I played the built site in Chromium, from a plain file server, with keys, a mouse and an emulated touch screen. Columns count from 0.

- 106 random games on routes, dates and surprises, each opened by its link, agreed with a model that I wrote apart from the code. Their moves, with bad drops and undos, went in as saved games. I compared the fees, the bill's lines, the bosun's first and last figures, the copied link and the logbook.
- I also tried 18 odd addresses, three languages and time zones, two tabs, Back and Forward, held keys, double clicks and taps, blocked storage, a logbook and a game cut short, a game of 6,000 moves, "Too high" through a sweep, and eight sizes of screen with and without touch.

No proved rule failed, and no fee was worked out wrongly.

### Bugs

**1. After Back, one drop loses a game under way, with no question.**

- Input: with nothing saved, open the page. In the same tab, open `?voyage=gale`, and drop at 0 4 8. Press the browser's Back, and then Space. Close the tab, and open the page again.
- Right answer: the Gale Warning game is kept until it's given up. README.md says "A game under way has to be given up before another starts", and only one tab was used.
- What it did: Back showed an empty Maiden Voyage, and Space replaced the saved game with that one drop. Nothing asked or warned, and the page then opened on Maiden Voyage. Only Forward, in the same tab, still finds the lost game.
- A game that was given up comes back in the same way. Drop at 0 1 on Maiden Voyage, open `?voyage=gale`, answer "Give up", drop at 0 4 8, and press Back. Maiden Voyage is there with its two containers, and its next drop replaces the saved Gale Warning.

**2. On a touch screen 320 by 568, the bill's fees are cut off.**

- Input: with touch on (`add_touch_screen()`), play the ticket's case 1: drop at 0 1 3 1 0 4 3 3 3 0 on Maiden Voyage, and sail.
- Right answer: $200 and $100 can be read, as they can at that size with a mouse.
- What it did: the lines end in a clipped "$20" and "$10", over a total of $300. In case 8, the Fee column shows only "$" for $100 and "$1," for $1,200, and nothing on the other seven lines. The table has to be swiped sideways.
- That's with DejaVu Sans as the system's font. With Liberation Sans, case 8 loses only the edge of each last digit. From 360 pixels wide, both bills can be read.

**3. On a phone that's on its side, the warning about a link covers the toolbar.**

- Input: with touch on, at 667 by 375, open `?voyage=atlantis`, and tap Voyages.
- Right answer: the list opens. The page "opens as it would without" the link, and its own test says that a warning covers no button.
- What it did: the warning lies over most of Voyages, Start over, Mute and How to play until it's dismissed, and the tap did nothing. It covers them at 568 by 320 too. On an upright touch screen, from 320 to 412 wide, it covers the fees and par instead. With a mouse it covers none of these.

### For the owner to decide

README.md allows each of these, but a player could be hurt or surprised.

1. **A link doesn't always start with an empty hold, no fees and nothing to click,** as the ticket asks. After drops at 3 3 1 on Maiden Voyage, `?voyage=maiden` opens that game, with two containers aboard and $50 due, and doesn't say why. A link to another voyage asks "Give up this game?" first.
2. **Two tabs share one saved game, and links tend to open in new tabs.** Open `?voyage=surprise-5` and `?voyage=gale` side by side, drop three in the first and one in the second, and reload the first. Its three drops are gone, and the question that it asks is only about losing Gale Warning. Likewise, "Give up" in a link's new tab unsaves the game that the first tab still shows, so a reload there loses it.
3. **The best for a linked date is kept, but is shown only on that very day.** After case 4, the logbook has $100 for 2026-12-25, and neither the bill nor the list of voyages shows a best for it. For a past date, they never will.
