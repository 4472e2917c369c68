.helps { display: flex; flex: none; gap: inherit; }
button { flex-direction: column; gap: 0; width: 76px; height: 100%; padding: 0; line-height: 1.25; touch-action: manipulation; }
/* A press goes through to the row, which leaves the focus on the main button. */
button:disabled { pointer-events: none; }
b { color: var(--fee); font-weight: 800; }
