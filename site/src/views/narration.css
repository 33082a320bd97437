/* The height is steady from scene to scene, so that the button stays under the pointer. */
.narration {
  display: grid;
  flex: 1;
  grid-template-columns: 24% minmax(0, 1fr) auto;
  align-items: center;
  gap: 0.5rem 1.25rem;
  min-height: 13rem;
}

article { animation: appear 0.4s; }
h3 { margin: 0; font-size: 1.3rem; font-style: italic; font-weight: normal; color: var(--primary-text); }
p { margin: 0.35rem 0 0; font-size: 1.08rem; line-height: 1.4; }

/* Skip goes at the top, so that a hasty second press doesn't land on "Sit this one out". */
footer { display: flex; flex-direction: column; justify-content: space-between; align-self: stretch; min-width: 6.5rem; }

@keyframes appear {
  from { opacity: 0; }
}

@media (max-width: 40rem) {
  .narration { position: relative; grid-template: 5.2rem 1fr auto / minmax(0, 1fr); align-items: start; min-height: 22rem; }
  .narration > :global(svg) { width: auto; height: 100%; }
  .ghost { position: absolute; top: 1rem; right: 0.8rem; }
  footer { justify-self: end; }
}
