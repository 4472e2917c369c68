footer { display: flex; align-items: center; gap: 10px 24px; padding: 12px 20px; min-height: 96px; }
.news {
  display: grid;
  grid-template-rows: max-content max-content;
  grid-auto-rows: minmax(34px, auto);
  align-content: safe center;
  align-self: stretch;
  flex: 1;
  gap: 4px;
  min-width: 0;
  scrollbar-width: thin;
}
[role="status"] { margin: 0; font-size: 1.02rem; font-weight: 600; line-height: 1.3; }

.queue, .ashore { --cell: 24px; display: flex; align-items: start; gap: 8px; min-width: 0; }
:is(.queue, .ashore) span { font-size: 0.8rem; line-height: 34px; color: var(--quiet); white-space: nowrap; }

#queue-title:has(small) { line-height: 16px; }
#queue-title small { display: block; color: white; font-size: inherit; }

/* The queue scrolls when it's long, so that the picture keeps its size. */
ol { display: flex; gap: 4px; height: 42px; margin: 0 0 -8px; padding: 4px; overflow: auto; list-style: none; scrollbar-width: thin; }
li {
  flex: none;
  height: 26px;
  width: calc(var(--cell) * var(--length));
  margin: 0;
  border-radius: 4px;
  /* A seam between each two cells makes the length easy to count. */
  background: linear-gradient(to left, var(--paint-dark) 1px, transparent 0) 0 100% / var(--cell) 5px repeat-x,
    var(--paint);
  color: var(--ink);
  font-size: 0.9rem;
  font-weight: 800;
  line-height: 26px;
  text-align: center;
}
.queue li:first-child { outline: 2px solid white; outline-offset: 1px; margin-right: 3px; }
.length-1 { --length: 1; }
.length-2 { --length: 2; }
.length-3 { --length: 3; }
.length-4 { --length: 4; }

/* Forced colors would take away the paint and the seams, so these are drawn in the theme's own. */
@media (forced-colors: active) {
  .news li {
    --paint: Canvas;
    --paint-dark: CanvasText;
    forced-color-adjust: none;
    border: 1px solid CanvasText;
    background-origin: border-box;
    color: var(--paint-dark);
    line-height: 24px;
  }
  .queue li:first-child { --paint: CanvasText; --paint-dark: Canvas; outline-color: CanvasText; }
}

/* Those ashore wrap, so that they're all in sight. They scroll if the picture would be too small. */
.ashore ol { flex-wrap: wrap; height: auto; max-height: 100%; margin: 0; }
.queue:has(+ .ashore) ol:empty { height: auto; }
.ashore #ashore-title { color: var(--fee); }

.playback { display: flex; align-items: center; gap: 8px; height: 34px; }
.playback [aria-pressed="true"] { background: white; color: var(--ink); }

/* These keep to the foot of the page, so that Undo stays under the pointer as the dock shrinks. */
.buttons { display: flex; flex: none; align-self: end; gap: 8px; height: 60px; margin-bottom: 6px; }
.main { flex: 1; min-width: 210px; height: 100%; font-size: 1.2rem; font-weight: 800; touch-action: manipulation; }
kbd { border: 1px solid; background: none; color: inherit; font-size: 0.7rem; opacity: 0.75; }
@media (hover: none) { kbd { display: none; } }

@media (max-width: 900px) {
  footer { column-gap: 12px; min-height: 106px; }
  .main { min-width: 150px; padding-inline: 6px; }
}
@media (max-width: 640px) {
  .buttons { align-self: stretch; margin: 0; }
  footer { flex-direction: column; align-items: stretch; padding: 10px 12px 14px; }
  .news { overflow-y: auto; }
  [role="status"] { min-height: 2.6em; font-size: 0.92rem; }
  .queue, .ashore { --cell: 19px; }
  #queue-title small { width: 3.6em; white-space: normal; }
  .playback { height: 64px; }
  ol { flex-wrap: wrap; align-content: start; height: 64px; margin: 0; }
}

/* On a phone that's on its side, this is a column beside the picture. */
@media (max-height: 480px) and (min-width: 480px) {
  footer { flex-direction: column; align-items: stretch; width: 210px; min-height: 0; padding: 8px 12px 12px; }
  /* If there isn't room for both lists, each keeps a row, and scrolls. */
  .news { grid-template-rows: max-content minmax(50px, 1fr); grid-auto-rows: minmax(50px, auto); overflow-y: auto; }
  [role="status"] { min-height: 3.9em; font-size: 0.85rem; }
  .queue, .ashore { --cell: 17px; display: grid; grid-template-rows: auto minmax(0, 1fr); gap: 0; }
  :is(.queue, .ashore) span { line-height: 1.5; }
  ol { flex-wrap: wrap; align-content: start; height: 100%; margin: 0; }
  #queue-title small { display: inline; white-space: nowrap; }
  .playback { flex-wrap: wrap; }
  .buttons { align-self: stretch; gap: 5px; margin: 0; }
  .main { min-width: 0; padding-inline: 0; font-size: 1rem; }
  .main:not(:only-child) kbd { display: none; }
}
@media (max-height: 340px) {
  footer { gap: 6px; padding-block: 2px 8px; }
  [role="status"] { font-size: 0.75rem; }
  .buttons { height: 44px; }
}
/* One row of the queue fits between the picture and the buttons. */
@media (max-height: 340px) and (width < 480px) {
  footer { gap: 2px; padding-bottom: 6px; }
  .queue ol, .playback { flex-wrap: nowrap; height: 42px; }
  #queue-title small { width: auto; white-space: nowrap; }
}
