.zenith { stop-color: var(--zenith); }
.skyline { stop-color: var(--skyline); }
.stars { stroke: white; stroke-width: 2.6; stroke-linecap: round; opacity: var(--stars, 0); }
.sun { fill: var(--sun); translate: var(--sun-at); }
.clouds { fill: var(--cloud); }
.far-sea { fill: color-mix(in srgb, var(--sea), var(--skyline) 30%); }
.waves { fill: color-mix(in srgb, var(--sea), var(--skyline) 14%); }
.row-1 { fill: var(--sea); opacity: 0.88; }
.row-2 { fill: color-mix(in srgb, var(--sea), var(--ink) 22%); }
.row-3 { fill: color-mix(in srgb, var(--sea), var(--ink) 44%); }
.drops { stroke: white; stroke-width: 1.5; opacity: 0.4; }

@media (prefers-reduced-motion: no-preference) {
  .waves { animation: roll 7s linear infinite; }
  .row-1 { animation-duration: 5s; }
  .row-2 { animation-duration: 3.6s; }
  .clouds { animation: drift 90s ease-in-out infinite alternate; }
  .rain { animation: pour 1.1s linear infinite; }
}
@keyframes roll { to { translate: -120px 0; } }
@keyframes drift { to { translate: -260px 0; } }
@keyframes pour { to { translate: -120px 480px; } }
