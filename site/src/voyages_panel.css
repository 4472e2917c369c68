.voyages { width: min(50rem, 100vw - 24px); max-width: none; }
ul { display: grid; grid-template-columns: repeat(4, 1fr); gap: 12px; margin: 0; padding: 0; list-style: none; }
li { margin: 0; }
@media (max-width: 720px) { ul { grid-template-columns: 1fr 1fr; } }

.ticket {
  display: grid;
  align-content: start;
  justify-content: stretch;
  gap: 1px;
  width: 100%;
  height: 100%;
  padding: 0 0 10px;
  overflow: hidden;
  border-radius: 12px;
  background: var(--ink);
  text-align: start;
}
.ticket:hover { background: var(--secondary); }
.ticket[aria-current] { box-shadow: 0 0 0 2px #ffc93c; }
strong, small { padding: 0 11px; }
small { color: var(--quiet); }
.record { display: flex; align-items: center; gap: 6px; }

svg { width: 100%; height: auto; margin-bottom: 7px; background: linear-gradient(var(--zenith), var(--skyline)); }
.cabin { fill: #f8f1e1; }
.hull { fill: var(--hull); }
.sea { fill: var(--sea); }
.cells { stroke: #ee5a4b; stroke-width: 6; stroke-dasharray: 6.8 1.2; }
.cells:nth-of-type(5n + 3) { stroke: #a97bea; }
.cells:nth-of-type(5n + 4) { stroke: #449ff0; }
.cells:nth-of-type(5n) { stroke: #45bd78; }
.cells:nth-of-type(5n + 1) { stroke: #f9c234; }
