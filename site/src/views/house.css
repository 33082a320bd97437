.house { display: block; width: 100%; user-select: none; }
text { text-anchor: middle; }

.roof { fill: #59607e; }
.masonry { fill: #e3d2ab; }
.inscription { font-size: 13px; letter-spacing: 3px; fill: #6f5c38; }

.plaque { fill: var(--paper); stroke: var(--gold); }
.room text { font-size: 15px; font-style: italic; fill: var(--ink); }

.person { pointer-events: none; transition: translate 1.2s ease-in-out; }
.person text { font-size: 12.5px; fill: var(--paper); }
