.notebook { display: flex; flex: 1; flex-direction: column; padding: 0.35rem 1.1rem 0.7rem; }
.leaf { position: relative; flex: 1; min-height: 10rem; margin: 0.4rem 0 0; padding: 0; font-size: 0.95rem; line-height: 1.35; }
h3 { margin: 0; font-size: 1.15rem; font-style: italic; font-weight: normal; color: var(--primary-text); }
p { margin: 0 0 0.2rem; }
.costume { font-style: italic; color: var(--primary-text); }
.aside { font-style: italic; color: var(--faded-ink); }

.checklist { margin: 0; padding: 0; }
.checklist li { display: flex; gap: 0.45rem; margin: 0.1rem 0 0; }
.checklist .met { color: var(--leaf); }
.mark { flex: 0 0 1em; text-align: center; }
.mark::before { content: "○"; }
.met .mark::before { content: "✓"; font-weight: bold; }

.entry { display: flex; align-items: start; gap: 0.9rem; --portrait-width: 5rem; }

/* The diary takes the room that's left, and never stretches the page. */
.diary { position: absolute; inset: 0; overflow-y: auto; margin: 0; padding: 0 0.5rem 0 0; list-style: none; }
.diary li { margin: 0 0 0.5rem; }
.diary .new-dance { padding-top: 0.5rem; border-top: 1px solid var(--rule); }
