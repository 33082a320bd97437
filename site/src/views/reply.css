h3 { margin: 0 0 0.35rem; font-size: 0.8rem; font-weight: bold; letter-spacing: 0.14em; text-transform: uppercase; color: var(--primary-text); }
p { margin: 0 0 0.35rem; line-height: 1.3; }
.scores { font-weight: bold; }
.verdict { font-size: 1.1rem; font-style: italic; }

ul, ol { columns: 17rem 2; margin: 0 0 0.5rem; padding-left: 1.4rem; line-height: 1.3; }
li { margin: 0; break-inside: avoid; }
.missed { font-style: italic; }
.moves { margin: 0.5rem 0 0; }
