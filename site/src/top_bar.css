header { display: flex; align-items: center; gap: 20px; padding: 10px 20px; }
hgroup { display: block; }
h1, hgroup p { white-space: nowrap; }
h1 { margin: 0; font-size: 1.15rem; font-weight: 800; line-height: 1.25; }
hgroup p { margin: 0; font-size: 0.85rem; color: var(--quiet); }

ol { display: flex; flex: 1; justify-content: center; gap: 2px; margin: 0; padding: 0; list-style: none; }
li {
  display: grid;
  grid-template-columns: auto auto;
  align-items: center;
  gap: 0 7px;
  margin: 0;
  padding: 4px 9px 4px 5px;
  border-radius: 10px;
  font-size: 0.8rem;
  line-height: 1.25;
  white-space: nowrap;
}
li[aria-current] { background: #ffffff22; box-shadow: inset 0 0 0 2px var(--paint); }
@media (forced-colors: active) {
  li[aria-current] { outline: 2px solid; outline-offset: -2px; }
}
li b {
  grid-row: span 2;
  display: grid;
  place-items: center;
  width: 28px;
  height: 28px;
  border-radius: 7px;
  background: var(--paint);
  color: var(--ink);
  font-size: 1rem;
}
li small { min-width: 4ch; font-size: inherit; color: var(--quiet); font-variant-numeric: tabular-nums; }
li .charged { color: var(--fee); font-weight: 700; }

dl { display: flex; gap: 18px; margin: 0; text-align: end; white-space: nowrap; }
dl div { display: block; }
dt { font-size: 0.75rem; color: var(--quiet); }
dd { margin: 0; font-size: 1.2rem; font-weight: 800; line-height: 1.2; font-variant-numeric: tabular-nums; }
.fees { color: var(--fee); }

/* The ports' names are kept for screen readers. */
@media (max-width: 1240px) {
  header { gap: 16px; }
  .name { position: absolute; clip-path: inset(50%); width: 1px; overflow: hidden; }
  li { grid-template-columns: auto; justify-items: center; gap: 1px; padding: 4px 3px 1px; font-size: 0.72rem; text-align: center; }
  li b { grid-row: auto; width: 32px; height: 22px; font-size: 0.9rem; }
}

/* The title and the toolbar fill one row, and the ports and the fees go on a second. A touch
   screen's toolbar is wider than this, so it takes a row between them. The toasts in layouts.css
   move down at the same width. */
@media (max-width: 720px) {
  header { --toolbar-width: 150px; flex-wrap: wrap; justify-content: space-between; gap: 2px 0; padding: 6px 12px; }
  hgroup { width: calc(100% - var(--toolbar-width)); }
  h1 { font-size: 1rem; }
  ol { order: 1; flex: none; gap: 0; margin-inline-start: -3px; }
  dl { order: 2; gap: 10px; }
  dt { font-size: 0.68rem; }
  dd { font-size: 0.95rem; }
  li b { width: 28px; }
}
