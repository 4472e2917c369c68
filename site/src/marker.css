.free { --tone: #ffffff; }
.costly { --tone: #ffb02e; }
.bad { --tone: #ff8577; }

.path { fill: none; stroke: var(--tone); stroke-width: 4; stroke-linecap: round; stroke-dasharray: 0 10; }
.ghost { opacity: 0.4; }
.marker { fill: none; stroke: var(--tone); stroke-width: 3; stroke-dasharray: 9 5; }
.trapped { fill: #14213a66; stroke: var(--tone); stroke-width: 4; }
.loose-end { stroke: var(--tone); stroke-width: 4; stroke-linecap: round; }
.label rect { fill: var(--tone); }
.label text { fill: var(--ink); font-size: 17px; font-weight: 800; text-anchor: middle; }
