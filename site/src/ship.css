.hull { fill: var(--hull); }
.keel { fill: #b8402f; }
.stripe, .anchor { fill: none; stroke: #f4ead5; stroke-width: 4; stroke-linejoin: round; }
.anchor { stroke-width: 3; stroke-linecap: round; opacity: 0.7; }
.porthole { fill: var(--window); stroke: #f4ead5; stroke-width: 2.5; }
.cabin { fill: #f8f1e1; }
.trim { stroke: #c9bfa8; stroke-width: 4; stroke-linecap: round; }
.window { fill: var(--window); }
.funnel, .flag { fill: #e2553d; }
.funnel-band { fill: #f8f1e1; }
.mast { fill: none; stroke: #8794a8; stroke-width: 4; stroke-linecap: round; }

.prop { fill: none; stroke: #cf9c5d; stroke-width: 4; stroke-linejoin: round; }
.backdrop { fill: #12233c; opacity: 0.84; }
.below-deck { fill: #12233c; }
.grid { stroke: white; opacity: 0.13; }
.load-line { stroke: white; stroke-width: 2; stroke-dasharray: 7 8; opacity: 0.6; }
.walls { fill: none; stroke: #d9e2ec; stroke-width: 5; stroke-linecap: round; stroke-linejoin: round; }

.smoke { fill: white; opacity: 0; transform-box: fill-box; transform-origin: center; }
@media (prefers-reduced-motion: no-preference) {
  .smoke { animation: smoke 3s linear infinite; }
  .stowed > :global(g) { animation: settle 200ms ease-out; }
}
@keyframes settle {
  40% { translate: 0 -4px; }
}
@keyframes smoke {
  from { opacity: 0.6; scale: 0.6; }
  to { opacity: 0; scale: 2; translate: -46px -58px; }
}
