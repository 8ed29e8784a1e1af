@import "stet/look";

@palette { color: #f0a93b; gray: warm }

:root {
  --font-heading: "Iowan Old Style", "Palatino Linotype", Palatino, Georgia, "Liberation Serif", serif;
  --radius: 10px;
}

body { background: #241719 }
main { height: 100dvh; overflow: clip }
