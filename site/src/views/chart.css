.chart { padding: 0.7rem 0.9rem; }
.chart > svg { display: block; width: 100%; margin-top: 0.3rem; overflow: visible; }

line, path { stroke: currentColor; stroke-width: 2; stroke-linecap: round; }
.terms-civil { color: #8d7b5c; }
.terms-quarrelled { color: var(--frost); }
.terms-quarrelled line { stroke-dasharray: 1 6; }
.terms-quarrelled path { stroke-width: 3; }
.terms-talked_of { color: var(--rose); fill: var(--paper); }
.terms-matched { color: var(--rose); fill: var(--rose); }
.terms-matched line { stroke-width: 4; }

.route { color: #b4ddd2; fill: currentColor; }
.route polyline { fill: none; stroke: currentColor; stroke-width: 13; }
.token { pointer-events: none; transition: translate 0.8s ease-in-out; }

.sitter { cursor: pointer; }
.sitter:focus:not(:focus-visible) { outline: none; }
.sitter:hover text { fill: var(--rose); }
.sitter.entitled { --frame: var(--gold); --frame-width: 8; }
.sitter text {
  font-size: 15px;
  text-anchor: middle;
  fill: var(--ink);
  stroke: var(--paper);
  stroke-width: 5;
  stroke-linejoin: round;
  paint-order: stroke;
}
.entitled text { font-weight: bold; }

.seal { color: white; }
.seal circle { stroke: var(--paper); stroke-width: 1.5; }
.seal.warm { fill: var(--leaf); }
.seal.cold { fill: var(--frost); }

.unattached { pointer-events: none; }
.lozenge { fill: var(--ink); stroke: var(--paper); stroke-width: 1.5; }

.legend {
  display: flex;
  flex-wrap: wrap;
  justify-content: center;
  gap: 0 0.9rem;
  margin: 0.2rem 0 0;
  padding: 0;
  font-size: 0.82rem;
  font-style: italic;
  color: var(--faded-ink);
}
.legend li { display: flex; align-items: center; gap: 0.3rem; margin: 0; }
.legend svg { height: 0.9rem; width: auto; }
.gilt { fill: none; stroke: var(--gold); stroke-width: 3.5; }

@media (max-width: 40rem) {
  .sitter text { font-size: 18px; }
}
