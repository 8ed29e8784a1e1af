@import "stet/look";

@palette { color: #f0a93b; gray: warm }

:root {
  --font-heading: "Iowan Old Style", "Palatino Linotype", Palatino, Georgia, "Liberation Serif", serif;
  --radius: 10px;
  --parchment: #f6e6c3;
  --faded: #c3a98f;
}

body { background: #241719 }

button:not(.primary, .plain) { background: #46302d; color: var(--parchment) }
button:not(.primary, .plain):enabled:hover { background: #5c3f39 }
