.invitation { padding: 0.7rem 0.9rem; border: 3px double var(--primary); text-align: center; }
h3 { margin: 0; font-size: 1.2rem; font-style: italic; font-weight: normal; color: var(--primary-text); }
p { margin: 0.2rem 0 0.5rem; line-height: 1.3; }

.confidants { display: flex; flex-wrap: wrap; justify-content: center; gap: 0.4rem; --portrait-width: 2.6rem; }
button { display: grid; justify-items: center; align-content: start; width: 5.6rem; padding: 0.3rem 0.1rem; border: 1px solid var(--rule); border-radius: 3px; font-size: 0.85rem; line-height: 1.15; white-space: normal; text-align: center; }
button:hover { border-color: var(--primary); background: #f3e0b5; }
