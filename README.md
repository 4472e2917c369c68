# First Port on Top

Drop containers from a swaying crane into a ship that will call at five ports. Then watch her sail, and pay for every container that has to be lifted aside to reach another.

    stet run --watch       # serves the game at http://127.0.0.1:8080
    stet test --scripts    # runs the tests, a few of them in Chromium
    stet prove             # proves the claims

It's one page of HTML and SVG, written in Stet. Stet's pages are experimental, and this one has only been tried in Chromium.

## How to play

Press Space, or tap the picture, to drop the container. Its number is the port where it comes off, so keep low numbers on top. A marker shows where it would land, with what that would cost or why it can't stay there, and the queue shows what's coming and how many are in it. If it's been scrolled, it goes back to its front at a new start, or when a drop or an undo changes it. Neither the marker's label nor a fee tag covers a stowed container's number, and the hanging container never covers the label. Press B to ask the bosun, or U to undo, each for a fee. There are six routes, a cargo of the day and a random one. Press `?` for help and a slower crane. The bill opens at its top, with the stars in view.

## The rules

- A container is one to four whole cells long, and no two overlap in the hold. In the yard, one may be drawn in front of another.
- It's aimed at the trolley's position, plus its swing, plus 0.3 seconds of its sideways speed. It settles into the nearest column, on the highest thing under it.
- Both of its ends need support, and its middle may bridge a gap. A drop with a loose end, or over the top of the hold, goes back to the crane for **$50**.
- If a container has no place anywhere when its turn comes, it's left ashore for **$400**. Until she sails, those ashore are shown under the queue, in the order that they were left. The quay is clear when none is in the queue or ashore, even if the last is still on the crane.
- At each port, the crew lifts aside exactly the containers that are over a delivery, or over another that has to move, for **$100** each. A container blocks what's under it even across a gap.
- Those go back into their own columns, in their old order. An end that has lost its support is propped with timber, for free.
- Par is the bill of the bosun, a search that knows the whole queue and never misses. It isn't always the lowest possible, so it may be beaten. Par or better gets three stars, and up to $300 over gets two.

A key that's held acts once. For half a second after a dialog closes or a warning is dismissed, a click or a tap drops nothing, since it may be the rest of a double click. For the same reason, one doesn't pause the voyage for half a second after another has set sail. Space always acts at once.

## Small windows and high contrast

The smallest window is **320 by 256**. From that size up, by mouse or touch, the picture is at least 160 pixels high, and the hold and the crane are always in view together.

- If the queue and those ashore don't fit in the rest, they scroll.
- In a window up to 480 high, they and the buttons are beside the picture. If it's also under 480 wide, they're under it, and the page scrolls where it has to. The picture then stays in the window, and they slide under it. A finger can scroll from anywhere but the picture and Drop.
- There, a warning opens clear of the hold and the hanging container, so until it's dismissed it may cover the ports, or what's under the picture. In a taller window it lies over the top of the picture.
- Each line of the bill has its item, count and fee in full, with no sideways scrolling. An item wraps if it has to.

With forced colors on, each container in the queue and ashore has an outline as long as it is, and the queue's first is filled in and ringed. The port that she's bound for has an outline too.

## Second thoughts

**Ask the bosun (B), $25.** He plans the rest of the loading from the hold as it stands. He marks a firm place for the container on the crane, with a solid frame and an anchor, and gives his *figure*: the bill he'd finish with, counting every fee so far, this one included. You still have to hit the place.

- The figure is shown under the hold. It and the mark stay until that container is stowed, anywhere, or you undo. Asking again meanwhile does nothing. A bad drop leaves the mark, and adds its $50 to the figure.
- A screen reader is told the place and the figure. It counts columns from 1 at the left, and tiers from 1 at the floor.
- With an empty hold, the figure is par plus the fees so far. With three containers or fewer to load, counting the crane's, it's the lowest possible. Otherwise it may be beaten.
- He keeps his word. If you keep asking, stow where he says and undo nothing, neither his figure nor your bill ever exceeds an earlier figure, except by advice and bad drops since.

**Undo (U), $50.** The container stowed last goes back on the crane, which sweeps on.

- The hold, the queue and those ashore are as they were just before it landed, so the lifts and strandings that it caused leave the bill. Fees for bad drops, advice and undos always stay.
- Each press undoes one more, back to an empty hold. It works after the last drop too, until she sails, and again if a reload brings her back ready to sail.

Neither acts, or costs anything, while a container is falling or returning from a bad drop, in a dialog, at sea, in the bosun's stow, or with nothing to act on. Using either puts the focus on the main button, so that Space goes on dropping. Their fees are due at once, and count toward the stars, but not toward par or the marker's price. Each time she's fully loaded, that bill counts for the logbook, and an undo never takes a best away.

## Links

"Copy result" ends with a link to the voyage that was played. It's the page's whole address, with no other query or fragment.

| Voyage | The link ends in |
|-|-|
| A route | `?voyage=` and `maiden`, `bridges`, `breeze`, `long_haul`, `night_shift` or `gale` |
| A day's cargo | Its date, as in `?voyage=2026-12-25`. Any real date will do, past or future, and its best counts for that date |
| A Surprise Cargo | The number that it was drawn from, 0 to 999999999, as in `?voyage=surprise-12345`. It keeps no best |

Opening a link starts that voyage, with an empty hold, no fees and nothing to click first. Its ship, cargo, weather and par are the sender's, whatever the reader's date, time zone or logbook. Other parts of the address are ignored.

- **A link never throws away a game under way,** so that's the one time that it doesn't start at once. The saved game comes back first. If it's on the link's voyage, even a Surprise Cargo, you just play on. If it's on another, the page asks before it's given up.
- A name has to be spelled just as it's copied, so `Gale` and `surprise-007` name nothing. Then the page warns "That link doesn't name a voyage.", and opens as it would without the link. Of two `voyage`s, the first counts.
- The link stays in the address for as long as you're on its voyage, so a reload stays there too. Once you start another voyage, answer "Keep playing" or have been warned, the address loses its query and fragment, and a reload doesn't follow the link again.

## What's kept

The browser keeps your best bills, your settings and the game that's *under way*. A game is under way from its first release or its first advice until its bill is first shown, even if it's undone to an empty hold. The bosun's stow never is. Advice and undos are saved as drops are, so they count as drops in the rules below.

- Start over, or choosing another voyage, asks before it's given up, with the clock stopped. Escape or a click outside means "Keep playing". Choosing the same voyage goes back to it. Surprise Cargo is always another voyage, and so is another day's cargo.
- After a reload, it comes back as it was, with the bosun's mark, his word and all that could be undone, and the crane starts its sweep afresh. A container that was falling has landed where it was headed, fee and all, and a ship that had sailed is ready to sail again. A day's cargo counts for its own date.
- When Back or Forward returns to the page, and the saved game has changed or gone since that page was left, it shows what a reload would, before any key or click can act. Otherwise it keeps the game that it had. If the browser hasn't kept the page, Back and Forward are reloads.
- Each tab plays its own game, and the one dropped in last is the one that's saved. A new tab opens on that game too. A tab that finishes or gives up the saved game forgets it, and one with any other game leaves it alone.
- A saved game that can't be read, whose moves couldn't have been made, or whose Surprise Cargo couldn't have been drawn, is dropped. The page says why, once.
- If the browser can't save, the page says so and play goes on. A reload then goes back to the last drop that was saved, if there is one.
- A damaged logbook keeps every record that can be read, even if the text around it is broken or cut short. The page says so once, and keeps the old text under `logbook.unread`.

## What's proved

These rules hold for every hold, cargo and drop. Three gaps apply to them all.

- No proof says what the page draws, or that it uses the right rule at the right time.
- The proofs start from a given ship and cargo. That a route, a date or a surprise's number gives the right ship, cargo, weather and par, and the same ones after a reload or to a link's reader, is only tested.
- Releasing a container, working out the voyage and listing the crew's moves are proved never to panic (stop with an error), short of 2^63 bad drops. The rest is proved to be right whenever it doesn't panic.

The rules:

- **The hold** (hold.stet). Every container is inside it, rests on the floor or on another, and has an id of its own. No cell is filled twice, during loading or after any port. A drop is accepted exactly when it's low enough and both ends are supported, and a container is marked as propped exactly when an end has no support.
- **The landing** (crane.stet). The aim is the trolley's position, plus the swing, plus 0.3 seconds of their speed, to a thousandth of a cell. A container goes to the column nearest its aim. Working out the position, swing and speed from the time is only tested, and so is that a tie goes to the right.
- **Loading** (loading.stet, charters.stet). A container lands where it was predicted to, and a bad drop only adds to the count of bad drops. No container is lost or repeated, and the queue keeps its order. The container on the crane always has a *firm* place, one where it can stay, and only one that has none is left ashore. That the crane's sweep ever lets you hit that place is only tested.
- **Blocking** (blocking.stet). A container is lifted exactly when it isn't for this port and is over one that's delivered or lifted. Nothing is pulled from under a container that stays, and no crew could get a port's deliveries out of the same hold with fewer lifts.
- **The voyage** (voyage.stet). The five ports come in order, and each takes its own containers and no others. Those that weren't in the way don't move. Those that were go back into their own columns, in their old order, as low as they can. The ship ends empty.
- **The bill** (bill.stet, reckoning.stet). It's $100 for each of the voyage's lifts, $50 for each bad drop, $400 for each container left ashore, $25 for each advice and $50 for each undo. There are no lifts if no container is over one for an earlier port.
- **The marker's price** (forecast.stet). It's what a drop in that place adds to the bill, however the crane was swinging. A firm drop adds $100 for each port at which that container is in the way, and $400 for each container that it leaves ashore, so no drop lowers the bill. Which containers the marker outlines is only tested.
- **An undo** (play.stet). It gives back exactly the hold, the queue and those ashore from just before the last stow that hasn't been undone, whatever happened since. It costs $50, refunds no bad drop or help, and ends any advice. The rules refuse it only when you have no stow left to undo. No move loses or repeats a container, and no drop is charged as a help.
- **The bosun's word** (play.stet, plan.stet). Advice costs $25, moves nothing, and can't be bought again while his mark stands. A stow anywhere ends it, and a bad drop keeps it and adds $50 to the figure. While you follow his plan and undo nothing, the figure rises only by the fees for advice and bad drops, the bill is never over it, and the two are equal once she's loaded. His mark is a firm place because his plan is checked each time you ask, and one that doesn't work is a panic. That his search always finds a plan that works, and how good it is, are only tested.
- **The crew's work at each port** (script.stet). They lift aside and deliver just the containers that the rules do, once each, and put back those that they lifted, last first. Their count of lifts ends at the bill's. The order in which containers come out, where they're carried, and that the five ports are shown in order, are only tested.
- **A saved game** (progress.stet, charters.stet). What's saved reads back as the same voyage and the same moves. Playing those again gives back the hold, the queue, those ashore, the fees, the advice and all that can be undone. Saved moves are refused exactly when there are none, or one breaks the rules. That the page saves each move, takes up or forgets the right game, and reads one that was saved before there were helps, is only tested.
- **A link's name** (links.stet, charters.stet). Every route, every date and every surprise's number from 0 to 999999999 has a name that reads back as that same route, date or number, and no other text reads as one. How the names are spelled, and that the page copies the right one, finds it in the address and starts its voyage, are only tested.
- **Stars and records** (rating.stet, logbook.stet). The stars are as the rules say, for a given bill and par. A bill is kept as the best, with its own stars, exactly when it's the first for its voyage or is lower than the best, and no other record changes. That the page enters the right bill and stars, under the right voyage, and finds them again, is only tested.

## What's only tested

- The crane's motion, and that it gives a fair chance at every column: a third of a second within half a minute, from each of four starting times.
- The bosun's search: that it finishes from any hold with no bad drop, each route's par, that his figure for an empty hold is par plus the fees, and that it's the lowest possible for the last three containers.
- That neither help acts in a fall, in a dialog, at sea or in the bosun's stow.
- That the marker outlines just the deliveries that a drop would trap.
- That in the voyage no container jumps or vanishes, and none is carried through one in the hold.
- That a falling container is headed for the place that the rules give, and that the ship sails only when she's loaded. These are `tested claim`s in game.stet, which the page tests check after each event.
- That until she sails, every container is shown in just one place: the hold, the crane, the queue or ashore.
- That a link never loses a game under way, and that a reload doesn't follow one that's been left.
- That in one tab, no run of links, reloads, Backs and Forwards loses a saved game under way without asking, or brings back one that was given up.
- That the picture keeps its 160 pixels and stays in view, and that the buttons and lists can be reached. That's tried in some twenty sizes of window, by mouse and by touch.
- That with forced colors, outlines show each container's length.
- That the hanging container is clear of the marker's label, and that a long bill opens at its stars and has no line cut off.
- That a damaged logbook keeps the records that can be read.
- That the fees in the status line add up to the bill, in a game without helps.
- All that the page shows and does, including its figures, the numbers on the containers, held keys, double clicks, touch, saving and several tabs.

model.tests also plays whole games, in holds of every size, and others with advice and undos, beside a plain grid of cells that shares no code with the rules. The sounds are run in tests, but nothing checks how they sound.

## What's checked as it runs

A game under way has to be given up before another starts. Each move that the page makes has to be one that the rules allow, and the plan behind a mark has to work. Indexes and sums that the compiler couldn't prove safe are checked too. A check that fails is a panic.

## The code

It's all in site/src. The scripts in test/ play the built site in Chromium, for what a page test can't have: the pages that a browser keeps for Back, and forced colors.

| Files | What they have |
|-|-|
| cargo, hold, blocking, crane, loading, voyage, bill | The rules |
| play, plan | The player's moves, with advice and undos, and where the bosun's plan leads |
| reckoning | What a stow owes, worked out another way for the proofs |
| charters, bosun, rating, logbook, forecast, remarks | The voyages, par, records, and what's said about them |
| progress | A game as it's saved, and how it's played back from that |
| links | How a link names a voyage |
| layout, fall, script, carry, yard | Where things are drawn, and how they move |
| game, playback, controls, double_clicks, panels, settings, saved_*, warning, address, history, sound | The state |
| stage, ship, gantry, containers, marker, advice, harbors, weather, *_scene | The picture |
| app, top_bar, toolbar, dock, helps, stars, *_panel | The bars and the dialogs |

The page uses Stet's look, icons, dialog, toasts, tooltips, shortcuts and data_table. Space is handled outside widgets/shortcuts, since it has to act as the key goes down, ignore repeats, and still press whichever other button has the focus. The question before giving up is a dialog like the others, and not `dialog.confirm`, so that it stops the clock and ignores a held Space as they do.
