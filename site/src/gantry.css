.steel, .lattice { fill: none; stroke: var(--steel); stroke-width: 5; stroke-linejoin: round; }
.lattice { stroke-width: 2.5; }
.foot { fill: var(--steel); }
.cables { stroke: var(--cable); stroke-width: 2; }
.cab, .clamp { fill: #ffc93c; stroke: var(--ink); stroke-width: 2; stroke-linejoin: round; }
.cab-window { fill: var(--ink); }
.wheel { fill: var(--ink); stroke: #d9e2ec; stroke-width: 2; }
.sign rect { fill: var(--paint); stroke: var(--ink); stroke-width: 3; }
.sign text { fill: var(--ink); font-size: 25px; font-weight: 800; text-anchor: middle; }
