.bill { width: min(27rem, 100vw - 24px); }
hgroup { display: grid; justify-items: center; gap: 4px; text-align: center; }
.stars { font-size: 2.5rem; }
h2 { margin: 0; font-size: 1.45rem; font-weight: 800; }
hgroup p { margin: 0; color: var(--quiet); }
.total { display: flex; justify-content: space-between; color: var(--fee); font-size: 1.25rem; font-weight: 800; }
.choices { display: grid; grid-template-columns: 1fr 1fr; gap: 8px; }
.choices .primary { grid-column: span 2; height: 44px; font-weight: 800; }
