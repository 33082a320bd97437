.scenery-card_room { --wall: #b5c9a2; }
.scenery-ballroom { --wall: #f1d48c; --drape: #c9605c; }
.scenery-tea_room { --wall: #eec1b8; --drape: #8fb3a4; }
.scenery-orangery { --wall: #dfe2b6; }
.scenery-pump_room { --wall: #b5d6d6; }
.scenery-terrace { --wall: #7f97c6; --floor: #4d5470; }

.wall { fill: var(--wall); }
.floor { fill: var(--floor, #6d4630); }
.drape { fill: var(--drape); }
.plaster { fill: #fffaec; }
.stone { fill: #cfd0d8; }
.wood { fill: #7b4c2e; }
.gilt { fill: var(--gold); }
.foliage { fill: #5b9459; }
.water { fill: #5d8fb0; }
.glow { fill: #fff6c8; opacity: 0.4; }
.picture { fill: #b7d0dc; stroke: var(--gold); stroke-width: 4; }
.pane { fill: #7f97c6; stroke: #fffaec; stroke-width: 3; }
.niche { fill: #86b3b8; stroke: #fffaec; stroke-width: 4; }
.motto { font-size: 8.5px; letter-spacing: 0.5px; text-anchor: middle; fill: #40686c; }

.moulding, .brass, .crystal, .spray, .stars { fill: none; stroke-linecap: round; }
.moulding { stroke: #fffaec; stroke-width: 2; stroke-linecap: butt; }
.brass { stroke: #a87a1e; stroke-width: 2.2; }
.crystal { stroke: white; stroke-width: 3; stroke-dasharray: 0 5; }
.stars { stroke: #fffaec; stroke-width: 2.5; }
.stripes { stroke: #fff4; stroke-width: 134; stroke-dasharray: 9 12; }
.spray { stroke: #eefcff; stroke-width: 2.5; stroke-dasharray: 3 6; }

/* At the Masquerade, the rooms are dimmed and hung with lanterns. */
.by-lantern { --floor: #3f2744; }
.dusk { fill: #6a2f96; opacity: 0.3; }
.cord { fill: none; stroke: #3f2744; stroke-width: 1.2; }
.halo { fill: #fff2b8; opacity: 0.35; }
.lantern { stroke: #fff6c8; stroke-width: 1; }
.lantern-0 .lantern { fill: #f0566e; }
.lantern-1 .lantern { fill: #f9c440; }
.lantern-2 .lantern { fill: #45c4b0; }
.by-lantern .motto { display: none; }
.by-lantern.scenery-card_room { --wall: #8fdcb0; }
.by-lantern.scenery-orangery { --wall: #f3ee9a; }
