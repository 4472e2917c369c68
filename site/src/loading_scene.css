.tag rect { fill: var(--ink); stroke: var(--fee); stroke-width: 1; }
.tag text { fill: var(--fee); font-size: 12px; font-weight: 800; text-anchor: middle; }

@media (prefers-reduced-motion: no-preference) {
  .carried > :global(g) { animation: arrive 220ms ease-out; }
}
@keyframes arrive {
  from { opacity: 0; scale: 0.5; translate: 0 -10px; }
}
