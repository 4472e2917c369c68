.coast-home { --land: #7fa7a0; --roof: #b9624d; }
.coast-redcliff { --land: #d0705a; --roof: #c23d30; }
.coast-goldsand { --land: #e9bd62; --roof: #c98a1c; }
.coast-greenholm { --land: #62b374; --roof: #2b7d4d; }
.coast-bluehaven { --land: #7ba7d9; --roof: #2c68ad; }
.coast-violet { --land: #9a84c9; --roof: #6a45b0; }

/* The weather dims the land, so that the ship and her cargo stand out. Lit windows aren't dimmed. */
.far, .near, .wall, .roof, .leaves, .sails, .quay { fill: color-mix(in srgb, var(--tint), var(--haze)); }
.trunk, .coping, .piles { fill: none; stroke: color-mix(in srgb, var(--tint), var(--haze)); }

.far { --tint: color-mix(in srgb, var(--land), var(--skyline) 40%); }
.near { --tint: var(--land); }
.wall { --tint: #f6eddc; }
.shade-1 .wall { --tint: color-mix(in srgb, #f6eddc, var(--roof) 22%); }
.shade-2 .wall { --tint: #e4d9c6; }
.roof { --tint: var(--roof); }
.trunk { --tint: #8a5f38; stroke-width: 9; }
.leaves { --tint: #2c7658; }
.sails { --tint: #7a5236; }
.quay { --tint: #6d7686; }
.coping { --tint: #aab2bf; stroke-width: 6; }
.piles { --tint: #4b5463; stroke-width: 38; stroke-dasharray: 9 63; }

.panes { fill: var(--window); }
.lamp { fill: #ffe27a; }
.line { fill: none; stroke: var(--ink); stroke-width: 3; stroke-linecap: round; }

@media (prefers-reduced-motion: no-preference) {
  .sails { animation: turn 14s linear infinite; }
}
@keyframes turn { to { rotate: 360deg; } }
