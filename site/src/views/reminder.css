.reminder { display: flex; align-items: center; justify-content: space-between; gap: 0.75rem; padding: 0.3rem 0.4rem 0.3rem 0.8rem; border-radius: 3px; background: var(--candle); outline: none; }
p { margin: 0; line-height: 1.2; }
button { flex: none; background: var(--paper); }

@media (max-width: 40rem) {
  p { font-size: 0.92rem; }
  b { display: block; }
  button { width: 5.6rem; height: auto; padding-block: 0.2rem; line-height: 1.15; white-space: normal; }
}
