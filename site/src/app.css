/* In a wide window the panel floats on the left, and the header lies over the sky. The page fills
   the window, and scrolls only if that's too small for the panel and the stones. */
main {
  --dock-width: clamp(17.5rem, 42vw, 22.5rem);
  display: grid;
  grid-template: minmax(12rem, 1fr) auto / var(--dock-width) minmax(0, 1fr);
  min-width: 33rem;
  min-height: 100dvh;
  overflow: clip;
}

header {
  z-index: 1;
  grid-area: 1 / 1 / 2 / -1;
  align-self: start;
  display: flex;
  align-items: center;
  gap: 0.4rem;
  padding: 0.9rem 1.5rem;
  pointer-events: none;
}

header button { pointer-events: auto; min-width: 2.5rem; min-height: 2.5rem }
h1 { margin: 0 auto 0 0; font-size: 1.6rem; color: #fff3da; text-shadow: 0 1px 10px #1a1030 }
.stage { position: relative; grid-area: 1 / 2; contain: size }
.dock { z-index: 1; grid-area: 1 / 1 / -1; align-self: center; padding: 3.5rem 0 3.5rem 1.5rem }

/* Warnings take their room from the stage, so they cover no stone and move no button. */
.warnings { z-index: 1; grid-area: 2 / 2; justify-self: center; width: min(100%, 32rem) }

@media (max-height: 30rem) {
  header { padding: 0.5rem 0.75rem }
  h1 { font-size: 1.15rem }
  .dock { align-self: end; padding: 2.75rem 0 0.75rem 0.75rem }
}

/* There's no room above the panel here, so the title is only for screen readers. */
@media (max-height: 21rem) and (orientation: landscape) {
  header { justify-content: end }
  h1 { position: absolute; width: 1px; height: 1px; overflow: hidden; clip-path: inset(50%) }
  .dock { padding-top: 0 }
}

/* In a tall window, the panel goes along the bottom. */
@media (orientation: portrait) {
  main { grid-template: auto minmax(13rem, 1fr) auto auto / minmax(0, 1fr); min-width: 19rem }
  header { padding: 0.6rem 0.75rem 0 1rem }
  h1 { font-size: 1.15rem }
  .stage { grid-area: 2 / 1 }
  .warnings { grid-area: 3 / 1 }
  .dock { grid-area: 4 / 1; padding: 0 }
}
