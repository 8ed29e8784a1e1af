.help { width: min(36rem, 100vw - 1.5rem); max-width: none }
p { margin: 0.75rem 0 }
h3 + p { margin-top: 0 }
.examples { display: grid; grid-template-columns: 1fr 1fr; gap: 0.6rem }
figure { margin: 0; padding: 0.6rem; border-radius: var(--radius); background: #3d2826; text-align: center }
figure svg { width: 9rem; max-width: 100% }
figcaption { font-size: 0.85rem; color: var(--parchment); text-wrap: balance }
.scores { display: flex; flex-wrap: wrap; gap: 0.3rem 1.2rem; margin: 0.75rem 0 0; padding: 0; list-style: none }
.scores li { display: flex; align-items: center; gap: 0.4rem; margin: 0 }
