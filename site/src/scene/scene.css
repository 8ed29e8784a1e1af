/* The sky and the rock run on past the view box, to fill whatever shape the window has. */
.scene { position: absolute; width: 100%; height: 100%; overflow: visible; user-select: none; touch-action: pinch-zoom }

/* Where the rooms can pass under the panel, they're centered in the window and not on the stones. */
@media (orientation: landscape) and (height > 30rem) {
  .basement { left: calc(var(--dock-width) / -2) }
}
