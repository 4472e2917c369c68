.bosuns-mark { stroke: var(--advice); stroke-width: 4; stroke-linecap: round; }
rect { fill: var(--advice); fill-opacity: 0.2; }
path { fill: none; stroke-width: 3; }

/* It lies on the sea, under the hold, and a tap goes through it to the picture. */
.advice { position: absolute; inset: auto 0 0.3vmin; display: flex; justify-content: center; pointer-events: none; }
p {
  margin: 0;
  padding: 0 12px;
  border: 2px solid var(--advice);
  border-radius: 1em;
  background: var(--ink);
  font-size: clamp(0.8rem, 2.6vmin, 1.1rem);
  font-weight: 600;
  line-height: 1.2;
}
.figure { color: var(--advice); font-weight: 800; }
