.choice { display: grid; flex: 1; grid-template: auto 1fr / minmax(0, 1fr) auto; gap: 0.6rem 1rem; min-height: 13rem; }

.belongings { display: grid; grid-column: 1 / -1; grid-template-columns: repeat(3, minmax(0, 1fr)); gap: 0.5rem; }
.belonging {
  display: grid;
  grid-template-columns: auto 1fr;
  align-content: center;
  gap: 0 0.5rem;
  padding: 0.35rem 0.5rem;
  border: 1px solid var(--rule);
  border-radius: 3px;
  line-height: 1.15;
  text-align: left;
  white-space: normal;
}
.belonging:hover:enabled { background: #f6e9c9; }
.belonging[aria-pressed="true"] { border-color: var(--primary); background: #f3e0b5; box-shadow: 0 0 0 1px var(--primary); }
.belonging:disabled { border-style: dashed; opacity: 0.7; }
.belonging:disabled svg { opacity: 0.3; }
.belonging svg { grid-row: span 2; width: 2.8rem; height: 2.8rem; }
.belonging small { align-self: start; font-size: 0.85rem; color: var(--faded-ink); }

.forecast { display: flex; align-items: center; gap: 0.9rem; }
h3 { margin: 0; font-size: 1.2rem; font-style: italic; font-weight: normal; color: var(--primary-text); }
p { margin: 0.1rem 0 0; line-height: 1.3; }
.upshot { font-size: 0.95rem; }
footer { display: flex; flex-direction: column; align-self: end; gap: 0.3rem; }

@media (max-width: 40rem) {
  .choice { grid-template: auto 1fr auto / minmax(0, 1fr); min-height: 22rem; padding-inline: 0.8rem; }
  .belonging { grid-template-columns: 1fr; align-content: start; justify-items: center; padding-inline: 0.2rem; text-align: center; }
  footer { flex-direction: row; justify-content: space-between; }
}

/* The look exempts a pressed button from forced colours, so all of its colours have to be given.
   :enabled makes this outweigh the rule for hovering. */
@media (forced-colors: active) {
  .belonging[aria-pressed="true"]:enabled { border-color: ButtonText; outline-color: CanvasText; background: Highlight; color: HighlightText; box-shadow: none; }
  .belonging[aria-pressed="true"] small { color: inherit; }
}
