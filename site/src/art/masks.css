.silk { fill: currentColor; }
.ivory { fill: #fffdf6; }
.gold { fill: #f3d06a; }
.silk, .ivory, .gold { stroke: #1d1820a0; stroke-width: 0.7; stroke-linejoin: round; }
.eyehole { fill: var(--silhouette); }

.string, .stripe, .prongs, .petals, .seams, .serpent { fill: none; stroke-linecap: round; }
.string { stroke: currentColor; stroke-width: 1.4; }
.stripe { stroke: #2f4f96; stroke-width: 2.6; stroke-linecap: butt; }
.prongs { stroke: #b98a22; stroke-width: 2; }
.petals { stroke: #fffdf6; stroke-width: 6; }
.seams { stroke: var(--silhouette); stroke-width: 0.8; }
.serpent { stroke: #e0b23e; stroke-width: 3; }
