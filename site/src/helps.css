.helps { display: flex; flex: none; gap: inherit; }
button { flex-direction: column; gap: 0; width: 76px; height: 100%; padding: 0; line-height: 1.25; touch-action: manipulation; }
/* A press goes through to the row, which leaves the focus on the main button. */
button:disabled { pointer-events: none; }
b { color: var(--fee); font-weight: 800; }

@media (max-width: 900px) {
  button { width: 62px; font-size: 0.85rem; }
}
@media (max-height: 480px) and (min-width: 480px) {
  button { width: 48px; font-size: 0.72rem; }
}
