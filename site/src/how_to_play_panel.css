.how-to-play { width: min(46rem, 100vw - 24px); max-width: none; }
.lessons { display: grid; grid-template-columns: repeat(3, 1fr); gap: 16px; }
figure { display: grid; align-content: start; gap: 8px; margin: 0; }
svg { width: 100%; border-radius: 10px; background: var(--ink); }
figcaption { margin: 0; color: var(--quiet); font-size: 0.85rem; }
strong { display: block; color: white; font-size: 0.95rem; }
.thoughts { display: grid; grid-template-columns: 1fr 1fr; gap: 16px; }
.thoughts p { margin: 0; color: var(--quiet); font-size: 0.85rem; }
.settings { display: grid; grid-template-columns: 1fr 1fr; align-items: start; gap: 16px; padding-top: 14px; border-top: 1px solid var(--border); }

@media (min-width: 641px) {
  .settings { grid-template-rows: auto 1fr; }
  .keys { grid-area: 1 / 2 / span 2; }
}
@media (max-width: 640px) {
  .lessons, .thoughts, .settings { grid-template-columns: 1fr; }
  figure { grid-template-columns: 110px 1fr; align-items: center; gap: 12px; }
}
