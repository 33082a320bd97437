.by-laws { width: min(40rem, 94vw); max-width: none; padding: 1.6rem; }
h2 { outline: none; }
ol { margin: 0.8rem 0; padding-left: 2.4rem; list-style: upper-roman; line-height: 1.35; }
li { margin: 0 0 0.5rem; }
li::marker { color: var(--primary-text); }
.precedence { columns: 9rem 2; column-gap: 1.8rem; list-style: decimal; }
.precedence li { margin: 0; break-inside: avoid; }
button { display: flex; margin: auto; }
.postscript { margin: 0 0 1rem; font-style: italic; }
