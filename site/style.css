@import "stet/look";

@palette { color: #8e2a45; gray: warm }

:root {
  --font-sans: "Iowan Old Style", "Palatino Linotype", Palatino, Georgia, "Liberation Serif", serif;
  --font-heading: var(--font-sans);
  --font-size: 1rem;
  --radius: 3px;

  --night: #161d33;
  --paper: #fbf4e2;
  --ink: #2b2226;
  --faded-ink: #6b5b4c;
  --rule: #d9c79d;
  --silhouette: #1d1820;
  --gold: #cf9f35;
  --candle: #f6dc9a;
  --rose: #b8325a;
  --leaf: #37733f;
  --frost: #4a6591;
}

body { background: radial-gradient(ellipse at 35% 0, #2c3a63, var(--night) 70%) no-repeat var(--night); }

body:has(.masquerade) { background: radial-gradient(ellipse at 35% 0, #5a2459, #24102c 70%) no-repeat #24102c; }

/* A short window gets a narrower page, so that the house and the story both fit in it. */
.page { max-width: clamp(72rem, 190dvh, 100rem); min-height: 100dvh; margin: auto; padding: 0.7rem 1.25rem 1.25rem; background: none; color: var(--ink); }
.page > main { display: grid; grid-template-columns: minmax(0, 62fr) minmax(0, 38fr); gap: 1rem; }
.column { display: flex; flex-direction: column; gap: 0.75rem; }

.masthead { display: flex; flex-wrap: wrap; align-items: center; justify-content: space-between; gap: 0.5rem 1.5rem; margin-bottom: 0.6rem; }
.masthead h1 { font-size: 1.8rem; font-style: italic; font-weight: normal; line-height: 1.1; color: var(--candle); }
.masthead hgroup p { margin: 0; font-size: 0.9rem; color: #c2c6da; }

/* A card with a ruled border, like an invitation. */
.paper { padding: 1rem 1.25rem; border-radius: 3px; background: var(--paper); box-shadow: inset 0 0 0 4px var(--paper), inset 0 0 0 5px var(--rule), 0 4px 18px #0006; }
.paper h2 { margin: 0; font-size: 0.8rem; font-weight: bold; letter-spacing: 0.14em; text-align: center; text-transform: uppercase; color: var(--primary-text); }

dialog.confirm { background: var(--paper); }

.upshot { font-weight: bold; }
.tone-warm { color: var(--leaf); }
.tone-cold { color: var(--frost); }
.tone-tender { color: var(--rose); }

/* The invitation is at the foot of a long paper, and you need the chart to answer it. */
@media (width > 62rem) {
  .to-hand { position: sticky; top: 0.5rem; min-height: min-content; max-height: calc(100dvh - 1rem); }
}

@media (max-width: 62rem) {
  .page { padding-inline: 0.5rem; }
  .page > main { grid-template-columns: minmax(0, 1fr); gap: 0.75rem; }
  .masthead { justify-content: center; gap: 0.1rem 1.5rem; }

  /* Only the title is centred, since the dialogs are drawn inside the masthead too. */
  .masthead hgroup { text-align: center; }
}

@media (prefers-reduced-motion: reduce) {
  .page * { animation: none !important; transition: none !important; }
}
