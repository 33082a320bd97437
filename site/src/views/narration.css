/* The height is steady from scene to scene, so that the button stays under the pointer. */
.narration {
  display: grid;
  grid-template-columns: 13rem minmax(0, 1fr) auto;
  align-items: center;
  gap: 0.5rem 1.25rem;
  min-height: 13rem;
}

article { animation: appear 0.4s; }
h3 { margin: 0; font-size: 1.3rem; font-style: italic; font-weight: normal; color: var(--primary-text); }
p { margin: 0.35rem 0 0; font-size: 1.08rem; line-height: 1.4; }
footer { display: flex; flex-direction: column; align-self: end; gap: 0.3rem; }

@keyframes appear {
  from { opacity: 0; }
}
