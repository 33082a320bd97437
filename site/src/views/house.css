.house { display: block; width: 100%; user-select: none; }
text { text-anchor: middle; }

.roof { fill: #59607e; }
.masonry { fill: #e3d2ab; }
.inscription { font-size: 13px; letter-spacing: 3px; fill: #6f5c38; }

.plaque { fill: var(--paper); stroke: var(--gold); }
.room text { font-size: 15px; font-style: italic; fill: var(--ink); }

.person { pointer-events: none; transition: translate 1.2s ease-in-out; }
.person text { font-size: 12.5px; fill: var(--paper); }

.room { outline: none; }
.outline { fill: transparent; stroke: transparent; stroke-width: 5; transition: stroke 0.2s, fill 0.2s; }
.room[aria-disabled="true"] { opacity: 1; cursor: default; }
.room[aria-disabled="false"] { cursor: pointer; }
.room[aria-disabled="false"] .plaque { fill: var(--primary); }
.room[aria-disabled="false"] text { fill: var(--paper); }
.room[aria-disabled="false"]:hover .outline { fill: #fff2; stroke: var(--gold); }
.house .room[aria-pressed="true"] .outline { stroke: var(--primary); }
.house .room:focus-visible .outline { stroke: var(--ink); stroke-dasharray: 10 5; }

.dancing { animation: sway 2.4s ease-in-out infinite; }
.person:nth-child(odd) .dancing { animation-direction: reverse; }

@keyframes sway {
  25% { rotate: 2.5deg; translate: 2px -1.5px; }
  75% { rotate: -2.5deg; translate: -2px -1.5px; }
}

.limelight { opacity: 0; transition: opacity 0.5s; }
.lit .limelight { opacity: 0.9; }
.lit text { font-weight: bold; fill: var(--candle); }

.prop { scale: 0.8; pointer-events: none; filter: drop-shadow(0 1px 2px #0008); transition: translate 1.2s ease-in-out; }
.put-away { scale: 0; transition: translate 1.2s ease-in-out, scale 1.2s cubic-bezier(0.9, 0, 1, 0.4); }

/* On a phone the names would be too small to read, and the forecast names the finder anyway. */
@media (max-width: 40rem) {
  .person text { display: none; }
  .plaque, .room text { scale: 1.9; translate: -10px -10px; }
}
