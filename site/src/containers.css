.side { fill: var(--paint); stroke: var(--paint-dark); stroke-width: 1.5; }
.ribs { stroke: var(--paint-dark); stroke-width: 2.5; stroke-linecap: round; opacity: 0.45; }
.shine { stroke: white; stroke-width: 2; stroke-linecap: round; opacity: 0.35; }
.castings { fill: var(--paint-dark); }
.plate { fill: #fffaf0; }
text { fill: var(--ink); font-size: 23px; font-weight: 800; text-anchor: middle; }
