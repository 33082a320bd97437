.newspaper { display: flex; flex: 1; flex-direction: column; gap: 0.8rem; padding: 1.2rem 1.6rem; outline: none; animation: deliver 0.7s ease-out; }

/* The paper takes the focus, which would otherwise scroll the dance card out of sight. */
.newspaper { scroll-margin-top: 20rem; }

header { border-bottom: 4px double var(--ink); text-align: center; }
.newspaper header h2 { font-size: clamp(1.4rem, 2.6vw, 2.3rem); font-variant: small-caps; letter-spacing: 0.02em; text-transform: none; color: var(--ink); }
h3 { margin: 0 0 0.35rem; font-size: 0.8rem; font-weight: bold; letter-spacing: 0.14em; text-transform: uppercase; color: var(--primary-text); }
p { margin: 0; line-height: 1.3; }
.lead { margin: 0.2rem 0 0.6rem; font-style: italic; }

.reports { display: grid; flex: 1; grid-template-columns: 3fr 2fr; gap: 1.2rem; }
.reports > div { display: grid; align-content: start; gap: 0.7rem; }
.friends { padding-left: 1.2rem; border-left: 1px solid var(--rule); --portrait-width: 2.3rem; }
.notice { display: flex; align-items: center; gap: 0.7rem; margin-bottom: 0.4rem; }
.match { margin-bottom: 0.7rem; }
.couple { display: flex; --portrait-width: 3.3rem; }
.couple > :global(:last-child) { scale: -1 1; }

footer { display: grid; gap: 0.8rem; padding-top: 0.8rem; border-top: 4px double var(--ink); }
footer > button { justify-self: end; }

@keyframes deliver {
  from { opacity: 0; transform: rotate(-2deg) scale(0.96); }
}

@media (max-width: 40rem) {
  .newspaper { padding-inline: 1rem; }
  .reports { grid-template-columns: 1fr; }
  .friends { padding-left: 0; border-left: none; }
  .match { flex-direction: column; gap: 0.3rem; }
}
