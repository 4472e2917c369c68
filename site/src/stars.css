span { display: inline-flex; gap: 0.1em; }
.won, .missed { width: 1em; height: 1em; }
.won { color: #ffc93c; fill: currentColor; }
.missed { color: #66799b; }
