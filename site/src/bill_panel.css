.bill { width: min(27rem, 100vw - 24px); }
hgroup { display: grid; justify-items: center; gap: 4px; text-align: center; }
.stars { font-size: 2.5rem; }
h2 { margin: 0; font-size: 1.45rem; font-weight: 800; }
hgroup p { margin: 0; color: var(--quiet); }
/* An item wraps, so that its count and its fee always have room. */
.bill :global(td:first-child) { white-space: normal; overflow-wrap: anywhere; }
.total { display: flex; justify-content: space-between; color: var(--fee); font-size: 1.25rem; font-weight: 800; }
.choices { display: flex; flex-wrap: wrap; gap: 8px; }
.choices button { flex: 1 auto; padding-inline: 8px; }
.choices .primary { flex-basis: 100%; height: 44px; font-weight: 800; }

@media (max-width: 360px) {
  .bill { padding-inline: 14px; }
  .bill :global(:is(th, td)) { padding-inline: 0; font-size: 0.875rem; }
  .bill :global(.numeric) { padding-inline-start: 8px; }
}
