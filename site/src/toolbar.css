.toolbar { display: flex; align-items: center; gap: 2px; }
.labeled { margin-inline-end: 4px; }
@media (max-width: 880px) {
  .labeled span { display: none; }
}
