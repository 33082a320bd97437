.ink { fill: var(--silhouette); }
.cloth { fill: currentColor; }
.straw { fill: #dcb965; }
.linen { fill: #fffdf6; stroke: #a3967e; stroke-width: 0.7; }
.mount { fill: #f3e4c4; }
.frame { fill: none; stroke: var(--frame, #8d7b5c); stroke-width: var(--frame-width, 1.5); }

.eye, .curls, .pearls, .braid, .ribbon { fill: none; stroke-linecap: round; stroke-linejoin: round; }
.eye { stroke: #cdb27a; stroke-width: 0.9; }
.braid { stroke: #e8c35e; stroke-width: 1.6; }
.ribbon { stroke: currentColor; stroke-width: 3; }

/* A dash of no length with a round cap is a dot, so each of these lines is a string of beads. */
.curls { stroke: var(--silhouette); stroke-width: 8.5; stroke-dasharray: 0 6; }
.pearls { stroke: #fffdf6; stroke-width: 2.8; stroke-dasharray: 0 3.2; }

.portrait { width: var(--portrait-width, 4rem); height: auto; flex: none; }
