/* Where the top bar, the picture, the dock and the toasts go, in a window of any size.

   Layout     Width        Height       The dock is
   Wide       over 640     over 480     a row under the picture
   Upright    up to 640    over 480     a stack under the picture
   Sideways   from 480     up to 480    a column beside the picture
   Small      under 480    up to 480    a stack under the picture, and the page scrolls

   Sideways and Small are the short layouts. Up to 340 high, they're packed tighter.

   Each part's own sheet draws it as it is in Wide, and this one has all that the other three
   change. No window gets one property from two @media blocks, so their order doesn't matter. A rule
   names its bar, as in `.dock .news`, so that it outranks the part's own.

   Whatever the layout, the top bar also narrows by itself, at 1240 and 720 in top_bar.css and at
   880 in toolbar.css. Each dialog fits itself. */

:root {
  --least-window-height: 256px;
  --least-picture-height: 160px;
}

.game {
  display: grid;
  grid-template: auto minmax(var(--least-picture-height), 1fr) minmax(0, auto) / minmax(0, 1fr);
  height: 100dvh;
}

/* However the top bar wraps, it leaves room for the picture. */
.top-bar { max-height: calc(100dvh - var(--least-picture-height)); overflow-y: auto; }

/* The bosun's figure is laid over the picture. */
.picture { position: relative; }

/* Wide and Upright. Toasts go in the sky, since their usual corner is over the main button. They
   start under the top bar, which wraps up to 720 wide. */
@media (height > 480px) {
  @media (width > 720px) { .toasts { --toasts-inset: 4.5rem 1rem auto auto; } }
  @media (width <= 720px) { .toasts { --toasts-inset: 6.25rem 1rem auto auto; } }
}

/* Wide up to 900, Upright and Small have narrower buttons. */
@media (width <= 900px) and (height > 480px), (width < 480px) {
  .dock { column-gap: 12px; min-height: 106px; }
  .dock .main { min-width: 150px; padding-inline: 6px; }
  .dock .helps button { width: 62px; font-size: 0.85rem; }
}

/* Upright and Small stack the dock. */
@media (width <= 640px) and (height > 480px), (width < 480px) {
  .dock { flex-direction: column; align-items: stretch; }
  .dock .news { --cell: 19px; overflow-y: auto; }
  .dock [role="status"] { min-height: 2.6em; }
  .dock ol { align-content: start; margin: 0; }
  .dock .buttons { align-self: stretch; margin: 0; }

  /* The queue has two rows, and the playback buttons keep their room, so that nothing jumps. */
  @media (height > 340px) {
    .dock { padding: 10px 12px 14px; }
    .dock [role="status"] { font-size: 0.92rem; }
    .dock .queue ol { flex-wrap: wrap; }
    .dock .queue ol, .dock .playback { height: 64px; }
    .dock #queue-title small { width: 3.6em; white-space: normal; }
  }

  /* Just one row fits between the picture and the buttons. */
  @media (height <= 340px) {
    .dock { row-gap: 2px; padding: 2px 12px 6px; }
    .dock .playback { height: var(--queue-row-height); }
  }
}

/* Both short layouts. */
@media (height <= 480px) {
  .top-bar { padding-block: 3px; }

  @media (height <= 340px) {
    .dock [role="status"] { font-size: 0.75rem; }
    .dock .buttons { height: 44px; }
  }
}

/* Sideways. */
@media (width >= 480px) and (height <= 480px) {
  .game { --dock-width: 210px; grid-template: auto minmax(0, 1fr) / minmax(0, 1fr) auto; }

  /* A touch screen's toolbar is wider, and there's no height for it to take a row of its own. */
  .top-bar { --toolbar-width: 200px; grid-column: span 2; }

  /* There's too little sky for toasts, so they go over the top bar, and stop short of the dock. */
  .toasts {
    --margin: 4px;
    --toasts-inset: 0 auto auto var(--margin);
    max-width: calc(100vw - var(--margin) - var(--dock-width));
  }

  .dock { flex-direction: column; align-items: stretch; width: var(--dock-width); min-height: 0; }
  /* If there isn't room for both lists, each keeps a row, and scrolls. */
  .dock .news {
    --cell: 17px;
    grid-template-rows: max-content minmax(50px, 1fr);
    grid-auto-rows: minmax(50px, auto);
    overflow-y: auto;
  }
  .dock [role="status"] { min-height: 3.9em; }
  .dock :is(.queue, .ashore) { display: grid; grid-template-rows: auto minmax(0, 1fr); gap: 0; }
  .dock :is(.queue, .ashore) span { line-height: 1.5; }
  .dock #queue-title small { display: inline; }
  .dock ol { flex-wrap: wrap; align-content: start; margin: 0; }
  .dock .queue ol { height: 100%; }
  .dock .playback { flex-wrap: wrap; }
  .dock .buttons { align-self: stretch; gap: 5px; margin: 0; }
  .dock .main { min-width: 0; padding-inline: 0; font-size: 1rem; }
  .dock .main:not(:only-child) kbd { display: none; }
  .dock .helps button { width: 48px; font-size: 0.72rem; }

  @media (width <= 640px) { .dock .playback { height: 64px; } }
  @media (height > 340px) {
    .dock { padding: 8px 12px 12px; }
    .dock [role="status"] { font-size: 0.85rem; }
  }
  @media (height <= 340px) { .dock { row-gap: 6px; padding: 2px 12px 8px; } }
}

/* Small. The page scrolls, but the picture never leaves the window. The dock slides under it. */
@media (width < 480px) and (height <= 480px) {
  html { scroll-padding-top: var(--least-picture-height); scrollbar-width: thin; }
  .game { display: flex; flex-direction: column; height: auto; min-height: 100dvh; }
  .picture { position: sticky; top: 0; z-index: 1; flex: 1; min-height: var(--least-picture-height); }

  /* There's no room for a touch screen's wider buttons beside the title, or for another row. */
  .top-bar { padding-inline: 6px; }
  .top-bar .toolbar button { width: 2rem; padding: 0; }

  /* Toasts go under the picture. In the smallest window that puts them at its foot, and they use
     any spare height to rise clear of the buttons. */
  .toasts {
    --spare-height: calc(100dvh - var(--least-window-height));
    --clear-of-buttons: 4.5rem;
    --toasts-inset: auto 4px min(var(--clear-of-buttons), var(--spare-height)) auto;
  }
}
