.dance-card { display: flex; margin: 0; padding: 0; }
li { display: grid; margin: 0; padding: 0.2rem 0.5rem; border-radius: 3px; font-size: 0.92rem; line-height: 1.15; text-align: center; color: #e3e0e6; transition: background 0.5s; }
small { font-size: 0.75rem; color: inherit; }
.past { color: #959bb8; }
.past span { text-decoration: line-through; }
li[aria-current="step"] { background: var(--candle); color: var(--ink); }

@media (max-width: 40rem) {
  li { padding-inline: 0.2rem; font-size: 3.1vw; }
  small { font-size: 0.9em; }
}
