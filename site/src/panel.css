.panel {
  display: grid;
  gap: 1rem;
  padding: 1.25rem;
  border: 1px solid #ffffff1c;
  border-radius: 16px;
  background: #1e1317eb;
  box-shadow: 0 12px 40px #0006;
}

h2 { margin: 0; font: 700 1.8rem/1.1 var(--font-heading); color: var(--parchment) }
h2 small { display: block; margin-bottom: 0.3em; font: 500 0.75rem var(--font-sans); color: var(--faded) }
.title { display: flex; justify-content: space-between; align-items: end; gap: 0.5rem; font-size: 1.5rem }
.tally { display: flex; justify-content: space-between; gap: 1rem; margin: 0 }
.tally dt { font-size: 0.75rem; color: var(--faded) }
.tally dd { margin: 0; font: 600 1.4rem/1.3 var(--font-heading); font-variant-numeric: lining-nums }
.windy dd { color: #8fd3ff }

/* It has room for its longest sentence, so that the buttons stay put. */
.message { min-height: 3lh; margin: 0; color: var(--parchment) }
.refusal { color: #ff9d92 }
.praise { color: #ffd27d }
.advice { color: #8af0b8 }
.how { margin: 0; font-size: 0.8rem; color: var(--faded) }
.done { visibility: hidden }
.buttons { display: flex; flex-wrap: wrap; gap: 0.25rem 0.5rem }
.buttons button { flex: 1; min-height: 2.75rem; padding-inline: 0.5rem }
.buttons small { width: 100%; margin-bottom: -0.5rem; font-size: 0.75rem; line-height: 1.2; color: var(--faded); text-align: end }

@media (orientation: portrait), (max-height: 30rem) {
  .panel { gap: 0.45rem; padding: 0.8rem 1rem 0.9rem }
  h2 { font-size: 1.35rem }
  h2 small { display: inline; margin-right: 0.7em }
  .how:not(.needed) { display: none }
  .tally dd { font-size: 1.15rem }
  .message { min-height: 2lh; font-size: 0.9rem }
}

@media (orientation: portrait) {
  .panel { border-width: 1px 0 0; border-radius: 16px 16px 0 0 }
}
