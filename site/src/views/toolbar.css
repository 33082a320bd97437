.toolbar { display: flex; margin-left: auto; }
.toolbar button { color: var(--candle); }
.toolbar button:hover:enabled { background: #fff2; }
.toolbar button:focus-visible { outline-color: var(--candle); }
.toolbar button:disabled { background: none; opacity: 0.45; }

@media (max-width: 62rem) {
  .toolbar { margin-left: 0; }
}
