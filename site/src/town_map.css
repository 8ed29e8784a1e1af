.town-map { display: flex; flex-direction: column; width: min(56rem, 100vw - 1.5rem); max-width: none; padding: 0 }
header { flex: none; margin: 0; padding: 1.5rem 1.5rem 0.5rem }
.total { margin: 0; color: #ffd27d }

/* Only the towns scroll, so the header can't cover one. The scroll padding is for the focus ring. */
.levels { overflow-y: auto; padding: 0 1.5rem 1.5rem; scroll-padding-block: 0.35rem }
.towns { display: grid; grid-template-columns: repeat(6, 1fr); gap: 0.5rem }

.town {
  position: relative;
  display: flex;
  flex-direction: column;
  align-items: center;
  justify-content: center;
  gap: 0.25rem;
  min-height: 4.5rem;
  padding: 1rem 0.25rem 0.5rem;
  border: 1px solid transparent;
  border-radius: var(--radius);
  background: #33211f;
  color: var(--parchment);
  font-size: 1rem;
  text-align: center;
}

.town:hover { background: #46302d }
.town[aria-current="true"] { border-color: #f0a93b }
.town strong { font: 600 0.95rem/1.2 var(--font-heading) }
.town small { position: absolute; top: 0.3rem; left: 0.45rem; font-size: 0.7rem; color: var(--faded) }
.miniature { width: 4.8rem; max-width: 100%; fill: #dfc493; stroke: #33211f; stroke-width: 5 }
.miniature :global(.shade) { stroke: #a8400c; stroke-width: 13 }
.miniature :global(:is(.hemp, .twist)) { display: none }

@media (max-width: 46rem) {
  .towns { grid-template-columns: repeat(3, 1fr) }
}

@media (max-height: 21rem) {
  header { padding-block: 0.35rem }
}

/* Here a town's button fits under the header only without its picture. */
@media (max-height: 14rem) {
  .town-map { max-height: 100dvh }
  .miniature { display: none }
}
