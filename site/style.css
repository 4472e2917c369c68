@import "stet/look";

@palette { color: #ffc93c; gray: cool }

/* Each file of views has its own sheet. This one has what they share. */
:root {
  --ink: #14213a;
  --quiet: #a9b8d0;
  --fee: #ffb95a;
  --background: #14213a;
  --card: #1b2b49;
  --popover: #1b2b49;
  --radius: 10px;
  --font-sans: ui-rounded, "Avenir Next", "Segoe UI", system-ui, sans-serif;
  --font-heading: var(--font-sans);
}

.port-redcliff { --paint: #ee5a4b; --paint-dark: #9c2b22; }
.port-goldsand { --paint: #f9c234; --paint-dark: #a06f08; }
.port-greenholm { --paint: #45bd78; --paint-dark: #1b6f41; }
.port-bluehaven { --paint: #449ff0; --paint-dark: #1b5799; }
.port-violet { --paint: #a97bea; --paint-dark: #603aa3; }

.game { display: grid; grid-template: auto minmax(0, 1fr) auto / minmax(0, 1fr); height: 100dvh; background: var(--ink); }
