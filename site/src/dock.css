/* This is the dock in a wide window. layouts.css has what changes in the others. */
footer { display: flex; align-items: center; gap: 10px 24px; padding: 12px 20px; min-height: 96px; }
.news {
  --cell: 24px;
  --queue-row-height: 42px;
  display: grid;
  grid-template-rows: max-content max-content;
  grid-auto-rows: minmax(34px, auto);
  align-content: safe center;
  align-self: stretch;
  flex: 1;
  gap: 4px;
  min-width: 0;
  scrollbar-width: thin;
}
[role="status"] { margin: 0; font-size: 1.02rem; font-weight: 600; line-height: 1.3; }

.queue, .ashore { display: flex; align-items: start; gap: 8px; min-width: 0; }
:is(.queue, .ashore) span { font-size: 0.8rem; line-height: 34px; color: var(--quiet); white-space: nowrap; }

#queue-title:has(small) { line-height: 16px; }
#queue-title small { display: block; color: white; font-size: inherit; }

/* The queue scrolls when it's long, so that the picture keeps its size. */
ol {
  display: flex;
  gap: 4px;
  height: var(--queue-row-height);
  margin: 0 0 -8px;
  padding: 4px;
  overflow: auto;
  list-style: none;
  scrollbar-width: thin;
}
li {
  flex: none;
  height: 26px;
  width: calc(var(--cell) * var(--length));
  margin: 0;
  border-radius: 4px;
  /* A seam between each two cells makes the length easy to count. */
  background: linear-gradient(to left, var(--paint-dark) 1px, transparent 0) 0 100% / var(--cell) 5px repeat-x,
    var(--paint);
  color: var(--ink);
  font-size: 0.9rem;
  font-weight: 800;
  line-height: 26px;
  text-align: center;
}
.queue li:first-child { outline: 2px solid white; outline-offset: 1px; margin-right: 3px; }
.length-1 { --length: 1; }
.length-2 { --length: 2; }
.length-3 { --length: 3; }
.length-4 { --length: 4; }

/* Forced colors would take away the paint and the seams, so these are drawn in the theme's own. */
@media (forced-colors: active) {
  .news li {
    --paint: Canvas;
    --paint-dark: CanvasText;
    forced-color-adjust: none;
    border: 1px solid CanvasText;
    background-origin: border-box;
    color: var(--paint-dark);
    line-height: 24px;
  }
  .queue li:first-child { --paint: CanvasText; --paint-dark: Canvas; outline-color: CanvasText; }
}

/* Those ashore wrap, so that they're all in sight. They scroll if the picture would be too small. */
.ashore ol { flex-wrap: wrap; height: auto; max-height: 100%; margin: 0; }
.queue:has(+ .ashore) ol:empty { height: auto; }
.ashore #ashore-title { color: var(--fee); }

.playback { display: flex; align-items: center; gap: 8px; height: 34px; }
.playback [aria-pressed="true"] { background: white; color: var(--ink); }

/* These keep to the foot of the page, so that Undo stays under the pointer as the dock shrinks. */
.buttons { display: flex; flex: none; align-self: end; gap: 8px; height: 60px; margin-bottom: 6px; }
.main { flex: 1; min-width: 210px; height: 100%; font-size: 1.2rem; font-weight: 800; touch-action: manipulation; }
kbd { border: 1px solid; background: none; color: inherit; font-size: 0.7rem; opacity: 0.75; }
@media (hover: none) { kbd { display: none; } }
