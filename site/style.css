@import "stet/look";

@palette { color: #f0a93b; gray: warm }

:root {
  --font-heading: "Iowan Old Style", "Palatino Linotype", Palatino, Georgia, "Liberation Serif", serif;
  --radius: 10px;
  --parchment: #f6e6c3;
  --faded: #c3a98f;
}

body { background: #241719 }

button:not(.primary, .plain) { background: #46302d; color: var(--parchment) }
button:not(.primary, .plain):enabled:hover { background: #5c3f39 }

/* The help and the map of towns share this look. */
dialog.cavern { border: 1px solid #ffffff1c; background: #1e1317; color: var(--parchment) }
dialog.cavern::backdrop { background: #0d0710b0 }
dialog.cavern header { display: flex; align-items: center; gap: 1rem }
dialog.cavern h2 { margin: 0 auto 0 0; font: 700 1.7rem var(--font-heading) }
dialog.cavern h3 { margin: 0.9rem 0 0.4rem; font-size: 0.85rem; font-weight: 500; color: var(--faded) }
