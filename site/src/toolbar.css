.toolbar { display: flex; align-items: center; gap: 2px; }
.labeled { margin-inline-end: 4px; }
@media (max-width: 880px) {
  .labeled span { display: none; }
}
/* There's no room for a touch screen's wider buttons beside the title, or for another row. */
@media (max-height: 480px) and (width < 480px) {
  button { width: 2rem; padding: 0; }
}
