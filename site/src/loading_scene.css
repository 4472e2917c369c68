@media (prefers-reduced-motion: no-preference) {
  .carried > :global(g) { animation: arrive 220ms ease-out; }
}
@keyframes arrive {
  from { opacity: 0; scale: 0.5; translate: 0 -10px; }
}
