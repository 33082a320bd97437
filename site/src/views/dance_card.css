.dance-card { display: flex; justify-content: center; gap: 3px; margin: 0; padding: 0; }
li { display: grid; margin: 0; border-radius: 3px; font-size: 0.92rem; color: #e3e0e6; transition: background 0.5s; }
small { font-size: 0.75rem; color: inherit; }
.past { color: #c2c6da; }
li[aria-current="step"] { background: var(--candle); color: var(--ink); }

.dance { display: grid; gap: 0; padding: 0.15rem 0.35rem; border: 1px solid transparent; border-radius: 3px; font: inherit; line-height: 1.15; text-align: center; color: inherit; }
button.dance { border-color: var(--gold); background: #fff1; cursor: pointer; }
button.dance:hover { background: #fff3; }
button.dance:focus-visible { outline-color: var(--candle); }

/* The hint keeps its line while it's empty, so that your first move doesn't shift the page. */
p { min-height: 1lh; margin: 0.1rem 0 0; font-size: 0.8rem; font-style: italic; line-height: 1.15; text-align: center; color: #c2c6da; }
.footnote { color: var(--candle); }

@media (max-width: 40rem) {
  .programme { width: 100%; }
  .dance-card { gap: 2px; }
  li { flex: auto; font-size: 3.1vw; }
  .dance { padding: 0.35rem 0.5vw; }
  small { font-size: 0.9em; }
}

/* Forced colours would paint the transparent borders, and drop the present dance's background. */
@media (forced-colors: active) {
  div.dance { margin: 1px; border: none; }
  li[aria-current="step"] { forced-color-adjust: none; background: Highlight; color: HighlightText; transition: none; }
  li[aria-current="step"] button.dance { border-color: ButtonText; outline-color: CanvasText; background: none; box-shadow: inset 0 0 0 1px HighlightText; }
}
