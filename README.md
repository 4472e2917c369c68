# First Port on Top

Drop containers from a swaying crane into a ship that will call at five ports. Then watch her sail, and pay for every container that has to be lifted aside to reach another.

    stet run --watch    # serves the game at http://127.0.0.1:8080
    stet test           # runs the tests, a few of them in Chromium
    stet prove          # proves the claims

It's one page of HTML and SVG, written in Stet. Stet's pages are experimental, and this one has only been tried in Chromium.

## How to play

Press Space, or tap the picture, to drop the container. Its number is the port where it comes off, so keep low numbers on top. A marker shows where it would land and what that would cost, and the queue shows what's coming. There are six routes, a cargo of the day and a random one. Press `?` for help and a slower crane.

## The rules

- A container is one to four whole cells long, and no two overlap.
- It's aimed at the trolley's position, plus its swing, plus 0.3 seconds of its sideways speed. It settles into the nearest column, on the highest thing under it.
- Both of its ends need support, and its middle may bridge a gap. A drop with a loose end, or over the top of the hold, goes back to the crane for **$50**.
- If a container has no place anywhere when its turn comes, it's left ashore for **$400**.
- At each port, the crew lifts aside exactly the containers that are over a delivery, or over another that has to move, for **$100** each. A container blocks what's under it even across a gap.
- Those go back into their own columns, in their old order. An end that has lost its support is propped with timber, for free.
- Par is the bill of the bosun, a search that knows the whole queue and never misses. It isn't always the lowest possible. Par or better gets three stars, and up to $300 over gets two.

The browser keeps your best bills and your settings. A game in progress is lost on a reload.

## What's proved

These hold for every hold, cargo and drop, in any call that doesn't panic.

- **The hold** (hold.stet). Every container is inside it, and no cell is filled twice, during loading and after each port. A drop is accepted exactly when it's low enough and both ends are supported. Later, each container is either still supported or marked as propped.
- **The landing** (crane.stet). A container goes to the column nearest its aim, and one that hangs still goes straight down. More position, swing or speed to the right never lands it further left. The aim's exact formula and the crane's motion are only tested.
- **Loading** (loading.stet). A drop does what its preview said. The container on the crane always has somewhere to go, and only one that has nowhere is left ashore.
- **Blocking** (blocking.stet). A container is lifted exactly when it isn't for this port and is over one that's delivered or lifted. Nothing is pulled from under a container that stays.
- **The voyage** (hold.stet, voyage.stet). The five ports come in order, and each takes its own containers and no others. Those that weren't in the way don't move, and the ship ends empty.
- **Records** (logbook.stet). Entering a bill never loses a record or makes one worse.

## What's only tested

- Adding up the bill, the marker's prices and outlines, and the bosun's search.
- That lifted containers go back into the same columns.
- That the animation follows the rules, and that the crew never carries a container through one in the hold.
- That the crane gives a fair chance at every column: a third of a second within half a minute, from each of four starting times.
- All that the page shows and does, including its keys, touch, saving and six sizes of screen.

Loading and blocking are also compared with plain models, on generated holds. The sounds are run in tests, but nothing checks how they sound.

## The code

It's all in site/src.

| Files | What they have |
|-|-|
| cargo, hold, blocking, crane, loading, voyage, bill | The rules |
| charters, bosun, rating, logbook, forecast, remarks | The voyages, par, records, and what's said about them |
| layout, fall, script, carry, yard | Where things are drawn, and how they move |
| game, playback, controls, panels, saved, sound | The state |
| stage, ship, gantry, containers, marker, harbors, weather, *_scene | The picture |
| app, top_bar, toolbar, dock, stars, *_panel | The bars and the dialogs |

The page uses Stet's look, icons, dialog, toasts, tooltips, shortcuts and data_table. Space is handled outside widgets/shortcuts, since it has to act as the key goes down, ignore repeats, and still press whichever other button has the focus.
