.rack { fill: none; stroke: #4b5463; stroke-width: 4; stroke-linejoin: round; }
.chassis { fill: var(--ink); }
.lorry-cab { fill: #f8f1e1; stroke: var(--ink); stroke-width: 2; stroke-linejoin: round; }
.windscreen { fill: var(--window); }
.tire { fill: #aab2bf; stroke: var(--ink); stroke-width: 4; }

.charge {
  fill: var(--fee);
  stroke: var(--ink);
  stroke-width: 7;
  stroke-linejoin: round;
  paint-order: stroke;
  font-size: 30px;
  font-weight: 800;
  text-anchor: middle;
}
