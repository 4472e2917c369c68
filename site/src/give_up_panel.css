.give-up { width: min(24rem, 100vw - 24px); }
h2 { margin: 0; font-size: 1.3rem; font-weight: 800; }
p { margin: 8px 0 20px; color: var(--quiet); }
.choices { display: flex; gap: 8px; }
.choices button { flex: 1; height: 44px; }
.choices .primary { font-weight: 800; }
