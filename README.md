# First Port on Top

This is a game about loading a ship so that she's cheap to unload. She will call at five ports, and her cargo comes to the quay in no helpful order. You drop each container into the hold from a swaying crane. Then you watch her sail, and pay for every container that has to be lifted aside to reach another.

## Run it

    stet run --watch

Then open http://127.0.0.1:8080. The game is one page of HTML and SVG, written in Stet.

## Play it

The crane sweeps over the hold, and a marker shows where its container would land, with what that would cost or why it can't stay there. Press Space, or tap the picture, to drop it. A container's number is the port where it comes off, so try to keep low numbers on top. The queue shows what's coming next.

Once she's loaded, Space sets sail, and then pauses or resumes. Press B to ask the bosun, or U to undo, each for a fee. V lists the voyages, which are six routes, a cargo of the day and a random Surprise Cargo. R starts over, M mutes, and `?` shows how to play and offers a slower crane. Each key has a button too.

### A first game

Open http://127.0.0.1:8080/?voyage=maiden. The hold has six columns, which are counted here from 1 at the left. For each container, wait until the marker's left end is in the column that's given, and press Space. A container such as `4-4` is two cells long.

    Container   5   4-4   1   4   3   3   2-2    1-1    5      2-2
    Column      1   2     4   2   1   5   4      4      4      1
    Fees due    $0  $0    $0  $0  $0  $0  $100   $100   $300   $300

The hold now looks like this.

    . . . 5 . .
    2-2 . 1-1 .
    3 4 . 2-2 .
    5 4-4 1 3 .

The seventh drop put a 2 over a 1, so that 2 has to be lifted aside at the first port. The ninth put a 5 over both 1s and that 2, so it's in the way at the first port and again at the second. Press Space to set sail, and watch the crew dig them out, or press "Skip to the bill".

The bill has $200 for two lifts at Redcliff and $100 for one at Goldsand, so its total is **$300**. It says "$300 over par", and gives you two stars. This cargo can be stowed for nothing, so press "Try again", or press "Bosun's stow" to see how.

## The rules

### Loading and sailing

- A container is one to four whole cells long, and no two overlap in the hold.
- A drop is aimed at the trolley's position, plus the container's swing, plus 0.3 seconds of its sideways speed. It settles into the nearest column, on the highest thing under it.
- Both of its ends need support, and its middle may bridge a gap. A drop with a loose end, or over the top of the hold, is a *bad drop*. It goes back to the crane for **$50**.
- If a container has no place anywhere when its turn comes, it's left ashore for **$400**.
- At each port, the crew lifts aside exactly the containers that are over a delivery, or over another that has to move, for **$100** each. A container blocks what's under it even across a gap.
- The crew puts those back into their own columns, in their old order. An end that has lost its support is propped with timber, for free.
- *Par* is the bill of the bosun, who knows the whole queue and never misses. It isn't always the lowest possible, so you may beat it. Par or better gets three stars, up to $300 over gets two, and any other bill gets one.
- The logbook keeps your best bill for each route and each date. A bill counts each time she's fully loaded, even if you then undo. A Surprise Cargo keeps no best.

### The two helps

**Asking the bosun costs $25.** He plans the rest of the loading from the hold as it stands, and marks a place for the container on the crane with a solid frame and an anchor. You still have to hit it. Under the hold he gives his *figure*, which is the bill he'd finish with, counting every fee so far, this one included.

- His mark and figure stay until you stow that container, anywhere, or undo. Asking again meanwhile does nothing. A bad drop leaves the mark, and adds its fee to the figure.
- With an empty hold, the figure is par plus the fees so far. With three containers or fewer to load, counting the crane's, it's the lowest possible. Otherwise you may beat it.
- He keeps his word. If you keep asking, stow where he says and undo nothing, neither his figure nor your bill ever exceeds an earlier figure, except by advice and bad drops since.

**An undo costs $50.** The container that you stowed last goes back on the crane, which sweeps on.

- The hold, the queue and those ashore are as they were just before it landed, so the fees for what it blocked or left ashore come off the bill. Fees for bad drops, advice and undos always stay.
- Each press undoes one more, back to an empty hold. You can undo whenever she's at the quay, even after the last drop.

The helps' fees are due at once. They count toward the stars, but not toward par or the marker's price. A help does nothing, and costs nothing, while a container is falling or returning, in a dialog, at sea, in the bosun's stow, or when it has nothing to act on.

## The fine print

### Saving

The browser keeps your logbook, your settings and the game that's *under way*. A game is under way from its first drop or advice until its bill is first shown, even if it's undone to an empty hold. The bosun's stow never is.

- The page stops the clock and asks before it gives up a game under way, whether for Start over, another voyage or a link. Escape or a click outside means "Keep playing".
- Choosing the game's own voyage from the list goes back to the game. There, Surprise Cargo is always another voyage, and so is another day's cargo.
- A reload brings the game back, with the bosun's mark, his word and all that could be undone, and the crane starts its sweep afresh. A container that was falling has landed where it was headed, fee and all, and a ship that had sailed is at the quay again.
- With no saved game and no link, the page opens on the first route that has no best, or on Maiden Voyage once they all have one.
- If the saved game has changed or gone when Back or Forward returns to the page, it shows what a reload would, before any key or click can act. Otherwise it keeps the game that it had, so long as the browser has kept the page.
- Each tab plays its own game. The one with the latest drop, advice or undo is saved, and a new tab opens on it. A tab that finishes or gives up the saved game forgets it, and a tab with any other game leaves it alone.
- A saved game is dropped if it can't be read, if its moves couldn't have been made, or if its Surprise Cargo couldn't have been drawn. The page says why, once.
- If the browser can't save, the page says so and play goes on. A reload then goes back to the last move that was saved, if there is one.
- A damaged logbook keeps every record that can be read, even if the text around it is broken or cut short. The page says so once, and keeps the old text under `logbook.unread`. Damaged settings go back to sound on and full speed, with no warning.

### Links

On the bill, "Copy result" ends with a link to the voyage. The link is the page's whole address, with no other query or fragment.

| Voyage | The link ends in |
|-|-|
| A route | `?voyage=` and `maiden`, `bridges`, `breeze`, `long_haul`, `night_shift` or `gale` |
| A day's cargo | Any real date, past or future, as in `?voyage=2026-12-25` |
| A Surprise Cargo | The number that it was drawn from, 0 to 999999999, as in `?voyage=surprise-12345` |

- A link starts its voyage with an empty hold, no fees and nothing to click first. The ship, cargo, weather and par are the sender's, whatever the reader's date, time zone or logbook. A day's cargo counts for its own date, whenever it's played.
- A game under way comes back first. If it's on the link's voyage, even a Surprise Cargo, you just play on.
- A name has to be spelled just as it's copied, so `Gale` and `surprise-007` name nothing. The page then warns "That link doesn't name a voyage.", and opens as it would without the link. Of two `voyage`s the first counts, and the rest of the address is ignored.
- The link stays in the address while you're on its voyage, so a reload stays there too. Once you start another voyage, answer "Keep playing" or have been warned, the address loses its query and fragment.

### Small windows

The smallest window is 320 by 256. From that size up, by mouse or touch, the picture is at least 160 pixels high, and the hold and the crane are always in view together.

- In a window up to 480 high, the queue and the buttons are beside the picture. If it's also under 480 wide, they're under the picture, and slide beneath it as the page scrolls. A finger can scroll from anywhere but the picture and Drop.
- In those short windows, a warning keeps clear of the hold and the hanging container, so it may cover the ports or what's under the picture. In a taller window it lies over the top of the picture.
- The queue and those ashore scroll if they don't fit. The queue goes back to its front at a new start, and when a drop or an undo changes it.
- The bill opens at its top, with the stars in view. Each line has its item, count and fee in full, and wraps if it has to.

### The screen and the controls

- The queue says how many are in it. Until she sails, those ashore are shown under it, in the order that they were left. The quay is clear when none is in the queue or ashore, even if the last is still on the crane.
- Neither the marker's label nor a fee tag covers a stowed container's number, and the hanging container never covers the label. In a port's yard, one container may be drawn in front of another.
- With forced colors on, each container in the queue and ashore has an outline as long as it is, and the queue's first is filled in and ringed. The port that she's bound for has an outline too.
- A screen reader is told the bosun's place and figure. It counts columns from 1 at the left, and tiers from 1 at the floor.
- The half-speed crane doesn't slow a fall. At sea, Faster stays on for later voyages, until a reload.
- A key that's held acts once. Using a help puts the focus on the main button, so that Space goes on dropping.
- A click or a tap may be the rest of a double click, so it drops nothing for half a second after a dialog closes or a warning is dismissed. Nor does it pause the voyage for half a second after another has set sail. Space always acts at once.

### Known limits

- A pinch or a swipe on the picture drops a container, and a slow second tap may set sail.
- The game can't be played by ear.
- A date's best is listed only on that day.
- With full storage, the list may show a best that isn't kept.
- On an upright touch screen, a warning covers the fees.
- Touch and forced colors have only been emulated. Stet's pages are experimental, and this one has only been tried in Chromium.

## What's proved

`stet prove` proves what's below, for every hold, cargo and drop. No proof says what the page draws, or that it uses the right rule at the right time. The proofs start from a given ship and cargo, so it's only tested that a voyage always gets the right ship, cargo, weather and par. Releasing a container, working out the voyage and listing the crew's work never panic (stop with an error), short of 2^63 bad drops. The rest is proved to be right whenever it doesn't panic.

- **The hold.** Every container is inside it and rests on something, and no cell is ever filled twice. A drop is accepted exactly when it's low enough and both ends are supported, and a container is propped exactly when an end has no support.
- **The landing.** The aim follows the rule to a thousandth of a cell, and the container goes to the nearest column. Working out the crane's position, swing and speed from the time is only tested, and so is that a tie goes to the right.
- **Loading.** A container lands where it was predicted to, and a bad drop moves nothing. No container is lost or repeated, and the queue keeps its order. The one on the crane always has a place where it can stay, and only one that has none is left ashore.
- **The voyage.** The five ports come in order, each takes just its own containers, and the ship ends empty. Lifting aside and putting back follow the rules, nothing else moves, and no crew could get a port's deliveries out with fewer lifts.
- **The bill.** It's the sum of the fees that the rules give. There are no lifts if no container is over one for an earlier port.
- **The marker's price.** It's what a drop in that place adds to the bill, however the crane was swinging, and it's never below zero. Which containers the marker outlines is only tested.
- **An undo.** It gives back exactly what the rules say, for its fee, and ends any advice. The rules refuse it only when there's no stow left to undo.
- **The bosun's word.** Advice moves nothing, and costs and lasts as the rules say. He keeps his word, and his figure is the bill once you've followed him to the end. His plan is checked each time you ask, and one that doesn't work is a panic, so his mark is always a place where the container can stay.
- **The crew's work.** At each port, they lift aside and deliver just the containers that the rules do, once each, and put back those that they lifted, last first. Their count of lifts ends at the bill's. The order in which containers come out and ports are shown is only tested.
- **A saved game.** It reads back as the same voyage and moves, and playing those again gives back the containers, the fees, the advice and all that can be undone. Saved moves are refused exactly when there are none, or one breaks the rules. That the page saves each move, takes up or forgets the right game, and reads one from before there were helps, is only tested.
- **A link's name.** Every route, date and surprise has a name that reads back as that voyage, and no other text does. How names are spelled, and that the page copies and follows them, are only tested.
- **Stars and records.** A given bill and par get the stars that the rules say. A bill is kept exactly when it's its voyage's first or lowest, and no other record changes. That the page enters the right bill under the right voyage, and finds it again, is only tested.

## What's only tested

`stet test --scripts` runs the tests, some of them in Chromium. Besides the gaps named above, only tests show these things.

- The crane gives a fair chance at every column, which is a third of a second within half a minute, from each of four starting times.
- The bosun's search finishes from any hold with no bad drop, and gives each route's par. His figure is right for an empty hold, and is the lowest possible for the last three containers.
- In the voyage, no container jumps or vanishes, and none is carried through one in the hold.
- A falling container is headed for the place that the rules give, and the ship sails only when she's loaded. These are `tested claim`s in game.stet, which the page tests check after each event.
- Until she sails, every container is shown in just one place. The fees in the status line add up to the bill, in a game without helps.
- In one tab, no run of links, reloads, Backs and Forwards loses a game under way without asking, or brings back one that was given up.
- The page shows and does what this file says, including the first game, when the helps act, and the fine print apart from the known limits. Small windows are tried in some twenty sizes, by mouse and by touch.

model.tests also plays whole games, in holds of every size, and others with advice and undos, beside a plain grid of cells that shares no code with the rules. The sounds are run in tests, but nothing checks how they sound.

A few things are checked as the game runs, and panic if they fail. A game under way has to be given up before another starts, and each move that the page makes has to be one that the rules allow. Indexes and sums that the compiler couldn't prove safe are checked too.

## The code

The program is in site/src, where each file of views has its own style sheet. site/layouts.css lists the four layouts, and says which window gets which. The page tests share their helpers in player.tests. The scripts in test/ play the built site in Chromium, for the two things that a page test can't have, which are the pages that a browser keeps for Back, and forced colors.

| Files | What they have |
|-|-|
| cargo, hold, blocking, crane, loading, voyage, bill | The rules |
| play, plan | The player's moves, with advice and undos, and where the bosun's plan leads |
| reckoning | What a stow owes, worked out another way for the proofs |
| charters, bosun, rating, logbook, forecast, remarks | The voyages, par, records, and what's said about them |
| progress, links | How a game is written to be saved, and a voyage to be linked to |
| layout, fall, script, carry, yard | Where things are drawn, and how they move |
| game, playback, controls, double_clicks, panels, sound | The page's state, and what a press does |
| settings, saved_logbook, saved_game, address, history, warning | What the browser keeps, and what's said when it can't be used |
| stage, ship, gantry, containers, marker, advice, harbors, weather, *_scene | The picture |
| app, top_bar, toolbar, dock, helps, stars, *_panel | The bars and the dialogs |

The page uses Stet's look, icons, dialog, toasts, tooltips, shortcuts and data_table. Space is handled outside widgets/shortcuts, since it has to act as the key goes down, ignore repeats, and still press whichever other button has the focus. The question before giving up is a dialog like the others, and not `dialog.confirm`, so that it stops the clock and ignores a held Space as they do.
