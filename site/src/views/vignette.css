.vignette { width: 100%; overflow: visible; }
.heart { fill: var(--paper); stroke: var(--rose); stroke-width: 2.5; }
.heart.full { fill: var(--rose); }
.cross { stroke: var(--frost); stroke-width: 4; stroke-linecap: round; }

.emblem { animation: flutter 0.9s ease-out; }

@keyframes flutter {
  from { opacity: 0; transform: translate(-14px, -50px) rotate(-40deg); }
  55% { opacity: 1; transform: translate(7px, -16px) rotate(18deg); }
}
